// The routes for the timetable of contacts, and for the plan of what to send in each.
import error
import json { Json }
import server/http { Request, Response, SignedIn }
import server/verbs { Verbs }
import ./access { Electrician }
import ./backlog { missing_portions }
import ./contact { any_overlap, Contact }
import ./schedule { Portion, Queue, times_in }
import ./state { database, State }

const max_contacts = 1_000

pub fn add_routes(edit router: http.Router<Text>) {
  router.with(http.Options { max_body: 256 << 10 }, group => {
    // allow(mass-assignment): the station is meant to set every field of a contact.
    group.write("PUT /contacts", set_timetable)
  })

  router.read("GET /plan", show_plan)
}

type Contacts = List<Contact> where it.size <= max_contacts
data Timetable is Json { contacts: Contacts }

fn set_timetable(caller: Electrician, request: Request, new: Timetable) -> Response {
  error.check(not any_overlap(new.contacts), "two of the contacts overlap", code: "overlap")
  database.write(request, caller.user, (state, _) => {
    for starts_at in state.contacts.all().keys() { state.contacts.remove(starts_at) }
    for contact in new.contacts { state.contacts.insert(contact.starts_at, contact) }
    http.empty(204)
  })
}

type ContactCount = Int where 1 <= it <= max_contacts
data Wanted is http.Query { contacts: ContactCount = max_contacts }

data PortionView is Json { revision: Text, name: Text, urgent: Bool, offset: Int, length: Int }

data PlannedContact is Json {
  starts_at: Moment,
  ends_at: Moment,
  capacity_bytes: Int,
  portions: List<PortionView>,
}

data Plan is Json { contacts: List<PlannedContact>, unscheduled_bytes: Int }

// A plan is worked out afresh each time, so it takes in a missed contact or a new urgent mark.
fn show_plan(_: SignedIn<Text>, request: Request, wanted: Wanted) -> Plan {
  now = Clock.now()
  database.read(request, state => {
    var queue = Queue(missing_portions(state)), contacts = List<PlannedContact>()
    upcoming = state.contacts.all().values().filter(it => now < it.ends_at())
    for contact in upcoming.first_items(wanted.contacts) {
      capacity_bytes = contact.capacity(now)
      portions = view(state, queue.fill(capacity_bytes, contact.overhead_bytes))
      contacts.push(PlannedContact {
        starts_at: contact.starts_at,
        ends_at: contact.ends_at(),
        capacity_bytes,
        portions,
      })
    }

    Plan { contacts, unscheduled_bytes: queue.bytes() }
  })
}

fn view(state: State, portions: [Portion]) -> List<PortionView> {
  var views = List<PortionView>()
  for run in portions.chunks_by(it => it.revision) {
    revision = state.revisions.get(run[0].revision) else panic("a portion's revision is stored")
    for portion in run {
      views.push(PortionView {
        revision: portion.revision,
        name: revision.declared.name,
        urgent: portion.is_urgent,
        offset: portion.span.start,
        length: portion.span.size(),
      })
    }
  }

  views
}
