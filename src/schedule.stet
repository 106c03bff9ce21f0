// Divides missing bytes into portions that fit each contact, with the urgent ones first.
import ./ledger { Span }

// A range of one revision's bytes.
pub data Portion { revision: Text, is_urgent: Bool, span: Span }

// What sending these takes of a contact, if each upload costs `overhead` bytes besides its body.
pub spec fn cost(portions: [Portion], overhead: Int) -> Int {
  portions.sum(it => it.span.end - it.span.start + overhead)
}

pub spec fn bytes_in(portions: [Portion]) -> Int { portions.sum(it => it.span.end - it.span.start) }

spec fn includes(portions: [Portion], revision: Text, is_urgent: Bool, at: Int) -> Bool {
  any it in portions {
    it.revision == revision and it.is_urgent == is_urgent and it.span.start <= at < it.span.end
  }
}

// How many of the portions have this byte.
pub spec fn times_in(portions: [Portion], revision: Text, at: Int) -> Int {
  portions.count(it => it.revision == revision and it.span.start <= at < it.span.end)
}

pub spec fn is_from(part: Portion, portions: [Portion]) -> Bool {
  any it in portions {
    it.revision == part.revision and it.is_urgent == part.is_urgent
  }
}

pub spec fn none_urgent(portions: [Portion]) -> Bool {
  every it in portions { not it.is_urgent }
}

// What hasn't been given a contact yet. The next portion to go is the last in the list.
pub type Queue { pub readonly waiting: List<Portion> }
  claim every i in 0..@waiting.size {
    every j in 0..i {
      if @waiting[j].is_urgent { @waiting[i].is_urgent }
    }
  }

// The portions keep their order, except that the urgent ones come first.
pub fn Queue.new(wanted: [Portion]) -> Queue {
  claim is_permutation(result.waiting, wanted)

  var waiting = wanted.reversed()
  waiting.sort_by(it => it.is_urgent)
  Queue { waiting }
}

pub fn Queue.bytes(self) -> Int {
  claim result == bytes_in(@waiting) and (result == 0) == @waiting.is_empty()

  @waiting.sum(it => it.span.size())
}

// Takes the next portion, or just its start if it has more than `max_bytes`.
pub fn Queue.take_next(edit self, max_bytes: Size) -> Portion {
  require not @waiting.is_empty() and max_bytes > 0

  next = @waiting.pop() else panic("a portion is waiting")
  end = min(next.span.end, next.span.start + max_bytes)
  if end < next.span.end {
    @waiting.push(Portion { ..next, span: Span { start: end, end: next.span.end } })
  }

  Portion { ..next, span: Span { start: next.span.start, end } }
}

// Takes the portions for one contact, where each is an upload of its own.
pub fn Queue.fill(edit self, capacity: Size, overhead: Size) -> List<Portion> {
  // They fit, and the contact isn't left idle while there's room for a byte that's waiting.
  claim cost(result, overhead) <= capacity
  claim @waiting.is_empty() or capacity - cost(result, overhead) <= overhead

  // No byte is dropped, repeated or made up.
  claim bytes_in(result) + bytes_in(@waiting) == bytes_in(old @waiting)
  claim every revision: Text, is_urgent: Bool, at: Int {
    includes(old @waiting, revision, is_urgent, at)
      == (includes(result, revision, is_urgent, at) or includes(@waiting, revision, is_urgent, at))
  }

  claim every revision: Text, at: Int {
    times_in(result, revision, at) + times_in(@waiting, revision, at)
      == times_in(old @waiting, revision, at)
  }

  claim every it in result { is_from(it, old @waiting) }
  claim every it in @waiting { is_from(it, old @waiting) }

  // Nothing urgent comes after a routine portion, in this contact or a later one.
  claim every i in 0..result.size {
    every j in 0..i {
      if result[i].is_urgent { result[j].is_urgent }
    }
  }

  claim every it in result { it.is_urgent or none_urgent(@waiting) }

  var portions = List<Portion>(), room = capacity
  while not @waiting.is_empty() and room > overhead {
    // The room is exactly what's left, so a contact that has none for the next byte is full.
    invariant room == capacity - cost(portions, overhead)

    next = @take_next(room - overhead)
    room -= overhead + next.span.size()
    portions.push(next)
  }

  portions
}
