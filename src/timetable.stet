// The stored contacts that a plan can still use.
import ./contact { Contact }
import ./state { State }
import ./validity { is_timetable }

// Returns the contacts that haven't ended, in order.
pub fn coming_contacts(state: State, now: Moment) -> List<Contact> {
  claim result == upcoming(state, now)
  claim if is_timetable(state.contacts) { are_apart(result) }

  state.contacts.all().values().filter(it => now < it.ends_at())
}

pub spec fn upcoming(state: State, now: Moment) -> [Contact] {
  state.contacts.entries().map(row => row.1).filter(it => now < it.ends_at())
}

spec fn are_apart(contacts: [Contact]) -> Bool {
  every j in 0..contacts.size {
    every i in 0..j { contacts[i].ends_at() <= contacts[j].starts_at }
  }
}
