// Divides missing bytes into portions that fit each contact, with the urgent ones first.
import ./ledger { Span }
import ./pack

// How portions are sent: each as an upload of its own, or as the records of packs.
pub table Framing | header_bytes: Size | per_request: Size {
  plain           | 0                  | 1
  packed          | pack.header_bytes  | pack.max_records
}

// A range of one revision's bytes. Once it has a contact, `rank` is how many portions go before it
// in the same request.
pub data Portion { revision: Text, is_urgent: Bool, span: Span, rank: u16 = 0 }

// A portion shares the previous one's request whenever it can.
fn Framing.rank_after(self, earlier: [Portion], revision: Str) -> u16 {
  previous = earlier.last() else return 0
  if previous.revision == revision and previous.rank < @per_request - 1 {
    previous.rank + 1
  } else {
    0
  }
}

// What a portion costs besides its own bytes.
fn Framing.extra_bytes(self, rank: u16, overhead: Size) -> Int {
  @header_bytes + if rank == 0 { overhead } else { 0 }
}

// What sending these takes of a contact, if each request costs `overhead` bytes besides its body.
pub spec fn cost(portions: [Portion], overhead: Int, framing: Framing) -> Int {
  portions.sum(
    it => it.span.end - it.span.start + match framing {
      :plain => overhead
      :packed => if it.rank == 0 { overhead + 8 } else { 8 }
    }
  )
}

pub spec fn bytes_in(portions: [Portion]) -> Int { portions.sum(it => it.span.end - it.span.start) }

spec fn includes(portions: [Portion], revision: Text, is_urgent: Bool, at: Int) -> Bool {
  any it in portions {
    it.revision == revision and it.is_urgent == is_urgent and it.span.start <= at < it.span.end
  }
}

// How many of the portions have this byte.
pub spec fn times_in(portions: [Portion], revision: Text, at: Int) -> Int {
  portions.count(it => it.revision == revision and it.span.start <= at < it.span.end)
}

pub spec fn is_from(part: Portion, portions: [Portion]) -> Bool {
  any it in portions {
    it.revision == part.revision and it.is_urgent == part.is_urgent
  }
}

pub spec fn none_urgent(portions: [Portion]) -> Bool {
  every it in portions { not it.is_urgent }
}

// What hasn't been given a contact yet. The next portion to go is the last in the list.
pub type Queue { pub readonly waiting: List<Portion> }
  claim every i in 0..@waiting.size {
    every j in 0..i {
      if @waiting[j].is_urgent { @waiting[i].is_urgent }
    }
  }

// The portions keep their order, except that the urgent ones come first.
pub fn Queue.new(wanted: [Portion]) -> Queue {
  claim is_permutation(result.waiting, wanted)

  var waiting = wanted.reversed()
  waiting.sort_by(it => it.is_urgent)
  Queue { waiting }
}

pub fn Queue.bytes(self) -> Int {
  claim result == bytes_in(@waiting) and (result == 0) == @waiting.is_empty()

  @waiting.sum(it => it.span.size())
}

// Takes the portions for one contact, and splits the last one if it doesn't fit whole.
pub fn Queue.fill(
  edit self,
  capacity: Size,
  overhead: Size,
  framing: Framing = :plain,
) -> List<Portion> {
  // They fit, and the contact isn't left idle while there's room for a byte that's waiting.
  claim cost(result, overhead, framing) <= capacity
  claim if @waiting.last() is some(next) {
    capacity - cost(result, overhead, framing)
      <= framing.extra_bytes(framing.rank_after(result, next.revision), overhead)
  }

  claim every i, it in result { it.rank == framing.rank_after(result[..i], it.revision) }

  // No byte is dropped, repeated or made up.
  claim bytes_in(result) + bytes_in(@waiting) == bytes_in(old @waiting)
  claim every revision: Text, is_urgent: Bool, at: Int {
    includes(old @waiting, revision, is_urgent, at)
      == (includes(result, revision, is_urgent, at) or includes(@waiting, revision, is_urgent, at))
  }

  claim every revision: Text, at: Int {
    times_in(result, revision, at) + times_in(@waiting, revision, at)
      == times_in(old @waiting, revision, at)
  }

  claim every it in result { is_from(it, old @waiting) }
  claim every it in @waiting { is_from(it, old @waiting) }

  // Nothing urgent comes after a routine portion, in this contact or a later one.
  claim every i in 0..result.size {
    every j in 0..i {
      if result[i].is_urgent { result[j].is_urgent }
    }
  }

  claim every it in result { it.is_urgent or none_urgent(@waiting) }

  var portions = List<Portion>(), room = capacity
  while @waiting.last() is some(candidate) {
    // The room is exactly what's left, so a contact that has none for the next byte is full.
    invariant room == capacity - cost(portions, overhead, framing)

    rank = framing.rank_after(portions, candidate.revision)
    extra = framing.extra_bytes(rank, overhead)
    if room <= extra { break }

    next = @waiting.pop() else break
    end = min(next.span.end, next.span.start + room - extra)
    if end < next.span.end {
      @waiting.push(Portion { ..next, span: Span { start: end, end: next.span.end } })
    }

    room -= end - next.span.start + extra
    portions.push(Portion { ..next, span: Span { start: next.span.start, end }, rank })
  }

  portions
}
