// The routes for the timetable of contacts, and for the plan of what to send in each.
import error
import json { Json }
import server/http { Request, Response, SignedIn }
import server/store
import server/verbs { Verbs }
import ./access { Electrician }
import ./backlog
import ./contact { any_overlap, Contact }
import ./health
import ./packed_plan { make_packed_plan }
import ./plan { make_plan }
import ./state { database }
import ./validity { is_timetable }

const max_contacts = 1_000

pub fn add_routes(edit router: http.Router<Text>) {
  router.with(http.Options { max_body: 256 << 10 }, group => {
    // allow(mass-assignment): the station is meant to set every field of a contact.
    group.write("PUT /contacts", set_timetable)
  })

  router.read("GET /plan", show_plan)
}

type Contacts = List<Contact> where it.size <= max_contacts
data Timetable is Json { contacts: Contacts }

fn set_timetable(caller: Electrician, request: Request, new: Timetable) -> Response {
  health.write_change(request, caller.user, (state, _) => {
    replace_contacts(edit state.contacts, new.contacts)
    http.empty(204)
  })
}

fn replace_contacts(edit stored: store.Table<Moment, Contact>, contacts: [Contact]) {
  claim succeeds == not any_overlap(contacts)
  claim if succeeds {
    is_timetable(stored)
      and (every it in contacts { stored.row(it.starts_at) == it })
      and every start: Moment {
        if stored.row(start) is some(it) { contacts.has(it) }
      }
  }

  error.check(not any_overlap(contacts), "two of the contacts overlap", code: "overlap")
  stored.clear()
  for index, contact in contacts {
    invariant every start: Moment {
      if stored.row(start) is some(it) { it.starts_at == start and contacts[..index].has(it) }
    }

    stored.insert(contact.starts_at, contact)
  }
}

type ContactCount = Int where 1 <= it <= max_contacts
data Wanted is http.Query { contacts: ContactCount = max_contacts, packed: Bool = false }

// A plan is worked out afresh each time, so it takes in a missed contact or a new urgent mark.
fn show_plan(_: SignedIn<Text>, request: Request, wanted: Wanted) -> Response {
  claim if succeeds and not wanted.packed {
    any make_plan(_, now, count) returned plan {
      identical(result, http.json_of(200, plan))
        and count == wanted.contacts
        and Clock.now returned now
    }
  }

  claim if succeeds and wanted.packed {
    any make_packed_plan(_, now, count) returned plan {
      identical(result, http.json_of(200, plan))
        and count == wanted.contacts
        and Clock.now returned now
    }
  }

  now = Clock.now()
  database.read(request, state => {
    if wanted.packed {
      return http.json_of(200, make_packed_plan(state, now, wanted.contacts))
    }

    http.json_of(200, make_plan(state, now, wanted.contacts))
  })
}
