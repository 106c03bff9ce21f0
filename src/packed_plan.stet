// The packed plan: what to send in each coming contact, with a revision's ranges sharing a pack.
import json { Json }
import ./backlog { file_name_of, follow_marks, is_marked, is_missing, missing_portions }
import ./contact { Contact }
import ./pack { header_bytes, max_records }
import ./schedule { bytes_in, is_from, none_urgent, Portion, Queue, times_in }
import ./state { State }
import ./timetable { coming_contacts, upcoming }
import ./validity { is_timetable }

// Each range is an offset and a length.
pub data PackView is Json { revision: Text, name: Text, urgent: Bool, ranges: List<(Int, Int)> }

pub data PackedContact is Json {
  starts_at: Moment,
  ends_at: Moment,
  capacity_bytes: Int,
  packs: List<PackView>,
}

pub data PackedPlan is Json { contacts: List<PackedContact>, unscheduled_bytes: Int }

// Plans the first `count` contacts that haven't ended.
pub fn make_packed_plan(state: State, now: Moment, count: Size) -> PackedPlan {
  // No contact is given more than it can carry, or has room for another pack unless nothing is left
  // for later.
  spec contacts = upcoming(state, now)
  claim result.contacts.size == min(count, contacts.size)
  claim every i, planned in result.contacts { fits(planned, contacts[i], now) }
  claim every i, planned in result.contacts {
    is_full(planned, contacts[i])
      or (result.unscheduled_bytes == 0
        and every j in i + 1..result.contacts.size { result.contacts[j].packs.is_empty() })
  }

  claim every planned in result.contacts { are_fewest(planned.packs) }

  // No moment of the link's time is counted twice.
  claim if is_timetable(state.contacts) {
    every i in 1..result.contacts.size {
      result.contacts[i - 1].ends_at <= result.contacts[i].starts_at
    }
  }

  // Only missing bytes are asked for, and none twice. All the rest are counted as unscheduled.
  claim every id: Text, at: Int {
    times_asked(result.contacts, id, at) <= Int(is_missing(state, id, at))
  }

  claim every id: Text, at: Int {
    if result.unscheduled_bytes == 0 and is_missing(state, id, at) {
      times_asked(result.contacts, id, at) == 1
    }
  }

  claim bytes_asked(result.contacts) + result.unscheduled_bytes == bytes_in(missing_portions(state))

  // A pack is urgent just where its file is marked. No routine one comes before an urgent one, or
  // is planned at all while an urgent byte is left out.
  claim every planned in result.contacts { have_labels(state, planned.packs) }
  claim are_urgent_first(result.contacts)
  claim every id: Text, at: Int {
    if has_routine(result.contacts) and is_missing(state, id, at) and is_marked(state, id) {
      times_asked(result.contacts, id, at) == 1
    }
  }

  var queue = Queue(missing_portions(state)), planned = List<PackedContact>()
  stored = coming_contacts(state, now)
  for index, contact in stored.first_items(count) {
    invariant planned.size == index and follow_marks(state, queue.waiting)

    // A contact has room to spare only if it emptied the queue, which then stays empty.
    invariant every i in 0..index {
      is_full(planned[i], stored[i])
        or (queue.waiting.is_empty() and every j in i + 1..index { planned[j].packs.is_empty() })
    }

    invariant every id: Text, at: Int {
      times_asked(planned, id, at) + times_in(queue.waiting, id, at)
        == Int(is_missing(state, id, at))
    }

    invariant are_urgent_first(planned) and if has_routine(planned) { none_urgent(queue.waiting) }

    planned.push(plan_contact(state, edit queue, contact, now))
  }

  prove every id: Text, at: Int {
    if none_urgent(queue.waiting) and is_marked(state, id) { times_in(queue.waiting, id, at) == 0 }
  }

  PackedPlan { contacts: planned, unscheduled_bytes: queue.bytes() }
}

fn plan_contact(state: State, edit queue: Queue, contact: Contact, now: Moment) -> PackedContact {
  capacity_bytes = contact.capacity(now)
  packs = take_packs(state, edit queue, capacity_bytes, contact.overhead_bytes)
  PackedContact { starts_at: contact.starts_at, ends_at: contact.ends_at(), capacity_bytes, packs }
}

// Takes the packs for one contact.
fn take_packs(state: State, edit queue: Queue, capacity: Size, overhead: Size) -> List<PackView> {
  // They fit, and there's no room for the next byte, in the last pack or in a new one.
  claim cost(result, overhead) <= capacity
  claim if queue.waiting.last() is some(next) {
    capacity - cost(result, overhead) <= if can_join_last(result, next) { 8 } else { overhead + 8 }
  }

  claim are_fewest(result) and every it in result { can_be_sent(it) }

  // No byte is dropped, repeated or made up.
  claim bytes_packed(result) + bytes_in(queue.waiting) == bytes_in((old queue).waiting)
  claim every id: Text, at: Int {
    times_packed(result, id, at) + times_in(queue.waiting, id, at)
      == times_in((old queue).waiting, id, at)
  }

  claim if (old queue).waiting.is_empty() { result.is_empty() and queue.waiting.is_empty() }
  claim if follow_marks(state, (old queue).waiting) {
    follow_marks(state, queue.waiting) and have_labels(state, result)
  }

  // Nothing urgent comes after a routine pack, in this contact or a later one.
  claim has_urgent_first(result)
    and if has_any(result, urgent: false) { none_urgent(queue.waiting) }
  claim if none_urgent((old queue).waiting) {
    none_urgent(queue.waiting) and not has_any(result, urgent: true)
  }

  var packs = List<PackView>(), room = capacity
  while not queue.waiting.is_empty() and room > overhead + header_bytes {
    invariant room == capacity - cost(packs, overhead)
    invariant if queue.waiting.last() is some(next) and can_join_last(packs, next) { room <= 8 }

    room -= overhead
    packs.push(take_pack(state, edit queue, edit room))
  }

  packs
}

// Takes as many of the next revision's ranges as one pack can have. Their records use up `room`.
fn take_pack(state: State, edit queue: Queue, edit room: Size) -> PackView {
  require not queue.waiting.is_empty() and room > header_bytes
  claim can_be_sent(result) and room == old room - body_size(result.ranges)
  claim if queue.waiting.last() is some(next) and can_join(result, next.revision) { room <= 8 }
  claim (old queue).waiting.last() is some(first)
    and result.revision == first.revision
    and result.urgent == first.is_urgent
    and state.revisions.row(first.revision)?.declared.name == result.name

  claim bytes_listed(result.ranges) + bytes_in(queue.waiting) == bytes_in((old queue).waiting)
  claim every id: Text, at: Int {
    times_listed(result, id, at) + times_in(queue.waiting, id, at)
      == times_in((old queue).waiting, id, at)
  }

  claim every it in queue.waiting { is_from(it, (old queue).waiting) }

  first = queue.waiting[queue.waiting.size - 1]
  name = file_name_of(state, first)
  var pack = PackView { revision: first.revision, name, urgent: first.is_urgent, ranges: [] }
  while queue.waiting.last() is some(next)
      and next.revision == pack.revision
      and pack.ranges.size < max_records
      and room > header_bytes {
    span = queue.take_next(room - header_bytes).span
    room -= header_bytes + span.size()
    pack.ranges.push((span.start, span.size()))
  }

  pack
}

// ## The claims' terms

spec fn fits(planned: PackedContact, contact: Contact, now: Moment) -> Bool {
  planned.starts_at == contact.starts_at
    and planned.ends_at == contact.ends_at()
    and planned.capacity_bytes == contact.capacity(now)
    and cost(planned.packs, contact.overhead_bytes) <= planned.capacity_bytes
    and every it in planned.packs { can_be_sent(it) }
}

spec fn is_full(planned: PackedContact, contact: Contact) -> Bool {
  planned.capacity_bytes - cost(planned.packs, contact.overhead_bytes) <= contact.overhead_bytes + 8
}

spec fn can_be_sent(pack: PackView) -> Bool {
  1 <= pack.ranges.size <= 10_000 and every range in pack.ranges { range.1 > 0 }
}

spec fn can_join(pack: PackView, revision: Text) -> Bool {
  pack.revision == revision and pack.ranges.size < 10_000
}

spec fn can_join_last(packs: [PackView], next: Portion) -> Bool {
  packs.last() is some(last) and can_join(last, next.revision)
}

// A further pack begins only if the last one is another revision's, or is full.
spec fn are_fewest(packs: [PackView]) -> Bool {
  every i in 1..packs.size { not can_join(packs[i - 1], packs[i].revision) }
}

spec fn body_size(ranges: [(Int, Int)]) -> Int { ranges.sum(range => 8 + range.1) }

spec fn cost(packs: [PackView], overhead: Int) -> Int {
  packs.sum(it => overhead + body_size(it.ranges))
}

spec fn bytes_listed(ranges: [(Int, Int)]) -> Int { ranges.sum(range => range.1) }

spec fn bytes_packed(packs: [PackView]) -> Int { packs.sum(it => bytes_listed(it.ranges)) }

spec fn bytes_asked(contacts: [PackedContact]) -> Int { contacts.sum(it => bytes_packed(it.packs)) }

spec fn times_listed(pack: PackView, id: Text, at: Int) -> Int {
  if pack.revision != id { return 0 }
  pack.ranges.count(range => range.0 <= at < range.0 + range.1)
}

spec fn times_packed(packs: [PackView], id: Text, at: Int) -> Int {
  packs.sum(it => times_listed(it, id, at))
}

spec fn times_asked(contacts: [PackedContact], id: Text, at: Int) -> Int {
  contacts.sum(it => times_packed(it.packs, id, at))
}

spec fn have_labels(state: State, packs: [PackView]) -> Bool {
  every it in packs {
    it.urgent == is_marked(state, it.revision)
      and state.revisions.row(it.revision)?.declared.name == it.name
  }
}

spec fn has_any(packs: [PackView], urgent: Bool) -> Bool {
  any it in packs { it.urgent == urgent }
}

spec fn has_urgent_first(packs: [PackView]) -> Bool {
  every j in 0..packs.size {
    every i in 0..j { packs[i].urgent or not packs[j].urgent }
  }
}

spec fn has_routine(contacts: [PackedContact]) -> Bool {
  any it in contacts { has_any(it.packs, urgent: false) }
}

spec fn are_urgent_first(contacts: [PackedContact]) -> Bool {
  every j, later in contacts {
    has_urgent_first(later.packs) and every i in 0..j {
      not (has_any(contacts[i].packs, urgent: false) and has_any(later.packs, urgent: true))
    }
  }
}
