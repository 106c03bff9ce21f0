// A plan whose portions are gathered into packs, as it's shown to a client.
import json { Json }
import ./backlog { is_marked, is_missing, missing_portions }
import ./contact { Contact }
import ./plan {
  all_routine, all_urgent, are_labeled, are_ranked, bytes_planned, bytes_shown, extra_bytes,
  is_urgent_first, make_plan, PlannedContact, PortionView, times_planned, times_shown, upcoming,
}
import ./schedule { bytes_in }
import ./state { State }

// Each range is an offset and a length.
pub data PackView is Json { revision: Text, name: Text, urgent: Bool, ranges: List<(Int, Int)> }

pub data PackedContact is Json {
  starts_at: Moment,
  ends_at: Moment,
  capacity_bytes: Int,
  packs: List<PackView>,
}

pub data PackedPlan is Json { contacts: List<PackedContact>, unscheduled_bytes: Int }

// Plans the first `count` contacts that haven't ended.
pub fn make_packed_plan(state: State, now: Moment, count: Size) -> PackedPlan {
  // No contact is given more than it can carry.
  spec stored = upcoming(state, now)
  claim result.contacts.size == min(count, stored.size)
  claim every i, planned in result.contacts { fits(planned, stored[i], now) }

  // Only missing bytes are asked for, and none twice. All the rest are counted as unscheduled.
  claim every id: Text, at: Int {
    times_asked(result.contacts, id, at) <= Int(is_missing(state, id, at))
  }

  claim bytes_asked(result.contacts) + result.unscheduled_bytes == bytes_in(missing_portions(state))

  // A pack is urgent just where its file is marked. No routine one comes before an urgent one, or
  // is planned at all while an urgent byte is left out.
  claim every planned in result.contacts { have_labels(state, planned.packs) }
  claim every j, later in result.contacts {
    has_urgent_first(later.packs) and every i in 0..j {
      not (has_any(result.contacts[i].packs, urgent: false) and has_any(later.packs, urgent: true))
    }
  }

  claim every planned in result.contacts {
    every id: Text, at: Int {
      if has_any(planned.packs, urgent: false)
          and is_missing(state, id, at)
          and is_marked(state, id) {
        times_asked(result.contacts, id, at) == 1
      }
    }
  }

  portioned = make_plan(state, now, count, :packed)
  var contacts = List<PackedContact>()
  for index, planned in portioned.contacts {
    invariant contacts.size == index
    invariant bytes_asked(contacts) == bytes_planned(portioned.contacts[..index])
    invariant every id: Text, at: Int {
      times_asked(contacts, id, at) == times_planned(portioned.contacts[..index], id, at)
    }

    invariant every i in 0..index {
      are_as_urgent(contacts[i].packs, portioned.contacts[i].portions)
    }

    PlannedContact { starts_at, ends_at, capacity_bytes, portions } = planned
    contacts.push(PackedContact { starts_at, ends_at, capacity_bytes, packs: gather(portions) })
  }

  PackedPlan { contacts, unscheduled_bytes: portioned.unscheduled_bytes }
}

fn gather(portions: [PortionView]) -> List<PackView> {
  proved require are_ranked(portions)
  claim every it in result { 1 <= it.ranges.size <= 10_000 }
  claim stand_for(result, portions)
  claim every state: State {
    if are_labeled(state, portions) {
      have_labels(state, result) and are_as_urgent(result, portions)
    }
  }

  var packs = List<PackView>()
  for index, portion in portions {
    invariant stand_for(packs, portions[..index])
    invariant if index > 0 {
      packs.last() is some(last)
        and last.revision == portions[index - 1].revision
        and last.ranges.size == portions[index - 1].rank + 1
    }

    PortionView { revision, name, urgent, offset, length, rank } = portion
    var pack = if rank == 0 {
      PackView { revision, name, urgent, ranges: [] }
    } else {
      packs.pop() else panic("a contact's first portion begins a pack")
    }

    pack.ranges.push((offset, length))
    packs.push(pack)
  }

  packs
}

// ## The claims' terms

spec fn fits(planned: PackedContact, contact: Contact, now: Moment) -> Bool {
  planned.starts_at == contact.starts_at
    and planned.ends_at == contact.ends_at()
    and planned.capacity_bytes == contact.capacity(now)
    and cost(planned.packs, contact.overhead_bytes) <= planned.capacity_bytes
    and every it in planned.packs { 1 <= it.ranges.size <= 10_000 }
}

spec fn cost(packs: [PackView], overhead: Int) -> Int {
  packs.sum(it => overhead + it.ranges.sum(range => 8 + range.1))
}

spec fn bytes_packed(packs: [PackView]) -> Int { packs.sum(it => it.ranges.sum(range => range.1)) }

spec fn bytes_asked(contacts: [PackedContact]) -> Int { contacts.sum(it => bytes_packed(it.packs)) }

spec fn times_packed(packs: [PackView], id: Text, at: Int) -> Int {
  packs.sum(it => if it.revision == id {
    it.ranges.count(range => range.0 <= at < range.0 + range.1)
  } else {
    0
  })
}

spec fn times_asked(contacts: [PackedContact], id: Text, at: Int) -> Int {
  contacts.sum(it => times_packed(it.packs, id, at))
}

// The packs ask for the same bytes as the portions, at the cost that was planned.
spec fn stand_for(packs: [PackView], portions: [PortionView]) -> Bool {
  bytes_packed(packs) == bytes_shown(portions)
    and (every id: Text, at: Int { times_packed(packs, id, at) == times_shown(portions, id, at) })
    and every overhead: Int {
      cost(packs, overhead) == bytes_shown(portions) + extra_bytes(portions, overhead, :packed)
    }
}

spec fn have_labels(state: State, packs: [PackView]) -> Bool {
  every it in packs {
    it.urgent == is_marked(state, it.revision)
      and state.revisions.row(it.revision)?.declared.name == it.name
  }
}

spec fn has_any(packs: [PackView], urgent: Bool) -> Bool {
  any it in packs { it.urgent == urgent }
}

spec fn has_urgent_first(packs: [PackView]) -> Bool {
  every j in 0..packs.size {
    every i in 0..j { packs[i].urgent or not packs[j].urgent }
  }
}

spec fn are_as_urgent(packs: [PackView], portions: [PortionView]) -> Bool {
  (if all_urgent(portions) { not has_any(packs, urgent: false) })
    and (if all_routine(portions) { not has_any(packs, urgent: true) })
    and if is_urgent_first(portions) { has_urgent_first(packs) }
}
