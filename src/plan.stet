// The plain plan: what to send in each coming contact, with an upload for each portion.
import json { Json }
import ./backlog { file_name_of, follow_marks, is_marked, is_missing, missing_portions }
import ./contact { Contact }
import ./schedule { bytes_in, cost, none_urgent, Portion, Queue, times_in }
import ./state { State }
import ./timetable { coming_contacts, upcoming }
import ./validity { is_timetable }

pub data PortionView is Json { revision: Text, name: Text, urgent: Bool, offset: Int, length: Int }

pub data PlannedContact is Json {
  starts_at: Moment,
  ends_at: Moment,
  capacity_bytes: Int,
  portions: List<PortionView>,
}

pub data Plan is Json { contacts: List<PlannedContact>, unscheduled_bytes: Int }

// Plans the first `count` contacts that haven't ended.
pub fn make_plan(state: State, now: Moment, count: Size) -> Plan {
  // Each contact is filled by its own capacity and overhead, and has no room to spare unless
  // nothing is left for later.
  spec contacts = upcoming(state, now)
  claim result.contacts.size == min(count, contacts.size)
  claim every i, planned in result.contacts { fits(planned, contacts[i], now) }
  claim every i, planned in result.contacts {
    is_full(planned, contacts[i])
      or (result.unscheduled_bytes == 0
        and every j in i + 1..result.contacts.size { result.contacts[j].portions.is_empty() })
  }

  // No moment of the link's time is counted twice.
  claim if is_timetable(state.contacts) {
    every i in 1..result.contacts.size {
      result.contacts[i - 1].ends_at <= result.contacts[i].starts_at
    }
  }

  // Only missing bytes are asked for, and none twice. All the rest are counted as unscheduled.
  claim every id: Text, at: Int {
    times_planned(result.contacts, id, at) <= Int(is_missing(state, id, at))
  }

  claim every id: Text, at: Int {
    if result.unscheduled_bytes == 0 and is_missing(state, id, at) {
      times_planned(result.contacts, id, at) == 1
    }
  }

  claim bytes_planned(result.contacts) + result.unscheduled_bytes
    == bytes_in(missing_portions(state))

  // A portion is urgent just where its file is marked. No routine one comes before an urgent one,
  // or is planned at all while an urgent byte is left out.
  claim every planned in result.contacts { are_labeled(state, planned.portions) }
  claim are_urgent_first(result.contacts)
  claim every id: Text, at: Int {
    if has_routine(result.contacts) and is_missing(state, id, at) and is_marked(state, id) {
      times_planned(result.contacts, id, at) == 1
    }
  }

  var queue = Queue(missing_portions(state)), planned = List<PlannedContact>()
  stored = coming_contacts(state, now)
  for index, contact in stored.first_items(count) {
    invariant planned.size == index and follow_marks(state, queue.waiting)

    // A contact has room to spare only if it emptied the queue, which then stays empty.
    invariant every i in 0..index {
      is_full(planned[i], stored[i])
        or (queue.waiting.is_empty() and every j in i + 1..index { planned[j].portions.is_empty() })
    }

    invariant every id: Text, at: Int {
      times_planned(planned, id, at) + times_in(queue.waiting, id, at)
        == Int(is_missing(state, id, at))
    }

    invariant are_urgent_first(planned) and if has_routine(planned) { none_urgent(queue.waiting) }

    planned.push(plan_contact(state, edit queue, contact, now))
  }

  prove every id: Text, at: Int {
    if none_urgent(queue.waiting) and is_marked(state, id) { times_in(queue.waiting, id, at) == 0 }
  }

  Plan { contacts: planned, unscheduled_bytes: queue.bytes() }
}

fn plan_contact(state: State, edit queue: Queue, contact: Contact, now: Moment) -> PlannedContact {
  claim fits(result, contact, now) and (is_full(result, contact) or queue.waiting.is_empty())
  claim if (old queue).waiting.is_empty() {
    result.portions.is_empty() and queue.waiting.is_empty()
  }

  claim every id: Text, at: Int {
    times_shown(result.portions, id, at) + times_in(queue.waiting, id, at)
      == times_in((old queue).waiting, id, at)
  }

  claim bytes_shown(result.portions) + bytes_in(queue.waiting) == bytes_in((old queue).waiting)
  claim if follow_marks(state, (old queue).waiting) {
    follow_marks(state, queue.waiting) and are_labeled(state, result.portions)
  }

  claim is_urgent_first(result.portions)
    and (all_urgent(result.portions) or none_urgent(queue.waiting))
  claim if none_urgent((old queue).waiting) {
    none_urgent(queue.waiting) and all_routine(result.portions)
  }

  capacity_bytes = contact.capacity(now)
  portions = queue.fill(capacity_bytes, contact.overhead_bytes)
  PlannedContact {
    starts_at: contact.starts_at,
    ends_at: contact.ends_at(),
    capacity_bytes,
    portions: view(state, portions),
  }
}

fn view(state: State, portions: [Portion]) -> List<PortionView> {
  claim result.size == portions.size and every i, it in portions { shows(state, result[i], it) }
  claim bytes_shown(result) == bytes_in(portions)
  claim every overhead: Size {
    bytes_shown(result) + result.size * overhead == cost(portions, overhead)
  }

  claim every id: Text, at: Int { times_shown(result, id, at) == times_in(portions, id, at) }

  var views = List<PortionView>()
  for portion in portions {
    views.push(PortionView {
      revision: portion.revision,
      name: file_name_of(state, portion),
      urgent: portion.is_urgent,
      offset: portion.span.start,
      length: portion.span.size(),
    })
  }

  views
}

// ## The claims' terms

spec fn fits(planned: PlannedContact, contact: Contact, now: Moment) -> Bool {
  planned.starts_at == contact.starts_at
    and planned.ends_at == contact.ends_at()
    and planned.capacity_bytes == contact.capacity(now)
    and room_left(planned, contact) >= 0
}

spec fn is_full(planned: PlannedContact, contact: Contact) -> Bool {
  room_left(planned, contact) <= contact.overhead_bytes
}

spec fn room_left(planned: PlannedContact, contact: Contact) -> Int {
  planned.capacity_bytes
    - bytes_shown(planned.portions)
    - planned.portions.size * contact.overhead_bytes
}

spec fn bytes_shown(portions: [PortionView]) -> Int { portions.sum(it => it.length) }

spec fn bytes_planned(contacts: [PlannedContact]) -> Int {
  contacts.sum(it => bytes_shown(it.portions))
}

spec fn times_shown(portions: [PortionView], id: Text, at: Int) -> Int {
  portions.count(it => it.revision == id and it.offset <= at < it.offset + it.length)
}

spec fn times_planned(contacts: [PlannedContact], id: Text, at: Int) -> Int {
  contacts.sum(it => times_shown(it.portions, id, at))
}

spec fn shows(state: State, view: PortionView, portion: Portion) -> Bool {
  view.revision == portion.revision
    and view.urgent == portion.is_urgent
    and view.offset == portion.span.start
    and view.offset + view.length == portion.span.end
    and state.revisions.row(view.revision)?.declared.name == view.name
}

spec fn are_labeled(state: State, portions: [PortionView]) -> Bool {
  every it in portions {
    it.length > 0
      and it.urgent == is_marked(state, it.revision)
      and state.revisions.row(it.revision)?.declared.name == it.name
  }
}

spec fn all_urgent(portions: [PortionView]) -> Bool {
  every it in portions { it.urgent }
}

spec fn all_routine(portions: [PortionView]) -> Bool {
  every it in portions { not it.urgent }
}

spec fn has_routine(contacts: [PlannedContact]) -> Bool {
  any it in contacts { not all_urgent(it.portions) }
}

spec fn is_urgent_first(portions: [PortionView]) -> Bool {
  every j in 0..portions.size {
    every i in 0..j { portions[i].urgent or not portions[j].urgent }
  }
}

spec fn are_urgent_first(contacts: [PlannedContact]) -> Bool {
  every j, later in contacts {
    is_urgent_first(later.portions) and every i in 0..j {
      all_urgent(contacts[i].portions) or all_routine(later.portions)
    }
  }
}
