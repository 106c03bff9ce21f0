// The bytes that the station still has to send.
import ./ledger { covers, Ledger }
import ./revision { Status }
import ./schedule { Portion, times_in }
import ./state { State }

pub spec fn is_missing(state: State, id: Text, at: Int) -> Bool {
  state.revisions.row(id) is some(it) and covers(it.ledger.missing, at)
}

pub spec fn is_marked(state: State, id: Text) -> Bool {
  state.revisions.row(id) is some(it) and state.urgent.row(it.declared.name) is not none
}

pub spec fn follow_marks(state: State, portions: [Portion]) -> Bool {
  every it in portions { it.is_urgent == is_marked(state, it.revision) }
}

// Returns every missing range, with the oldest revision's first.
pub fn missing_portions(state: State) -> List<Portion> {
  // They have each missing byte once and no other, and are urgent just where the file is marked.
  claim every id: Text, at: Int { times_in(result, id, at) == Int(is_missing(state, id, at)) }
  claim every it in result { it.is_urgent == is_marked(state, it.revision) }

  var portions = List<Portion>()
  for row in state.revisions.all_with_key(it => it.status, Status.receiving.name) {
    invariant every id: Text, at: Int {
      times_in(portions, id, at)
        == Int(is_missing(state, id, at) and _rest.rows_left().get(id) is none)
    }

    revision = row.value()
    portions.append(
      portions_of(row.key(), state.urgent.has(revision.declared.name), revision.ledger)
    )
  }

  portions
}

fn portions_of(revision: Text, is_urgent: Bool, ledger: Ledger) -> List<Portion> {
  claim every it in result { it.revision == revision and it.is_urgent == is_urgent }
  claim every id: Text, at: Int {
    times_in(result, id, at) == Int(id == revision and covers(ledger.missing, at))
  }

  var portions = List<Portion>()
  for span in ledger.missing { portions.push(Portion { revision, is_urgent, span }) }

  portions
}

pub fn file_name_of(state: State, portion: Portion) -> Text {
  claim state.revisions.row(portion.revision)?.declared.name == result

  // `read` spares copying a ledger for each of its portions.
  state.revisions.read(portion.revision, it => it.declared.name)
    else panic("a portion's revision is stored")
}
