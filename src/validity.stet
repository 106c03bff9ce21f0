// What's true of the stored data between any two changes. `State.rules` has every route prove that
// it stays true.
import server/store
import ./contact { Contact }
import ./ledger { covers, Ledger }
import ./piece { all_lie_from, are_apart, are_parts_of, has_kind, Pieces }
import ./revision { Declaration, Revision }
import ./state { State }

pub spec fn is_valid(state: State) -> Bool {
  every id: Text { is_valid_under(state, id) }
}

// All that's stored under one id is valid: its revision or its leftover, and its pieces. A
// withdrawn revision's pieces stay only where the clearing of them will reach them.
pub spec fn is_valid_under(state: State, id: Str) -> Bool {
  if state.leftovers.row(id) is some(leftover) {
    state.revisions.row(id) is none and all_lie_from(state.pieces, id, leftover.from)
  } else {
    pieces_match_revision(state.pieces, id, state.revisions.row(id))
  }
}

// Only a stored revision has pieces, leftovers apart. One that has all of its bytes has been
// checked, and one that's released is the declared file.
pub spec fn pieces_match_revision(pieces: Pieces, id: Str, row: Revision?) -> Bool {
  opaque
  revision = row else return every start: Int { pieces.row((id, start)) is none }
  lie_as_listed(pieces, id, revision.ledger)
    and not (revision.status is :receiving and revision.ledger.missing.is_empty())
    and if revision.status is :released { make_up(pieces, id, revision.declared) }
}

// Each reused or uploaded byte is stored once, as that kind, and no other byte is stored.
pub spec fn lie_as_listed(pieces: Pieces, id: Str, ledger: Ledger) -> Bool {
  are_apart(pieces, id) and every at: Int {
    has_kind(pieces, id, at, true) == covers(ledger.reused, at)
      and has_kind(pieces, id, at, false) == ledger.is_uploaded(at)
  }
}

// The file that the pieces make up is the declared one.
pub spec fn make_up(pieces: Pieces, id: Str, declared: Declaration) -> Bool {
  every file: List<u8> {
    if file.size == declared.length and are_parts_of(pieces, id, file) { declared.matches(file) }
  }
}

// Each contact is stored under its start, and ends before any later one starts.
pub spec fn is_timetable(contacts: store.Table<Moment, Contact>) -> Bool {
  every start: Moment {
    if contacts.row(start) is some(it) {
      it.starts_at == start and every later: Moment {
        if start < later and contacts.row(later) is not none { it.ends_at() <= later }
      }
    }
  }
}

pub proof fn new_state_is_valid() { claim is_valid(State {}) and is_timetable(State {}.contacts) }

// No byte that has been uploaded is asked for again, or stops counting as uploaded.
pub spec fn keeps_uploads(was: State, now: State) -> Bool {
  every id: Text, at: Int {
    if was.revisions.row(id) is some(earlier)
        and now.revisions.row(id) is some(later)
        and earlier.ledger.is_uploaded(at) {
      later.ledger.is_uploaded(at)
    }
  }
}

// A revision gives up reused bytes only at a mismatch, and from then on it reuses no more.
pub spec fn leaves_afresh_bytes_to_uploads(was: State, now: State) -> Bool {
  every id: Text {
    if was.revisions.row(id) is some(earlier) and now.revisions.row(id) is some(later) {
      heeds_mismatch(earlier, later)
    }
  }
}

pub spec fn heeds_mismatch(earlier: Revision, later: Revision) -> Bool {
  (later.has_mismatched() or not earlier.has_mismatched()) and every at: Int {
    if covers(earlier.ledger.reused, at) {
      covers(later.ledger.reused, at) or later.has_mismatched()
    } else {
      not (covers(later.ledger.reused, at) and earlier.has_mismatched())
    }
  }
}

// What `State.rules` asks of a change to revisions and pieces, row by row.
pub spec fn loses_nothing(was: State, now: State) -> Bool {
  keeps_uploads(was, now)
    and leaves_afresh_bytes_to_uploads(was, now)
    and (every id: Text {
      if was.revisions.row(id) is some(earlier) {
        if now.revisions.row(id) is some(later) {
          later.declared == earlier.declared
            and (earlier.status is not :released or later == earlier)
        } else {
          earlier.status is not :released and now.withdrawals.has(id)
        }
      }
    })
    and every key: (Text, Int) {
      now.pieces.row(key) == was.pieces.row(key)
        or (was.revisions.row(key.0)?.status != :released
          and (was.pieces.row(key)?.is_reused != false or now.revisions.row(key.0) is none))
    }
}

pub spec fn differ_only_at(was: State, now: State, id: Str) -> Bool {
  (every other: Text {
    other == id
      or (now.revisions.row(other) == was.revisions.row(other)
        and now.leftovers.row(other) == was.leftovers.row(other))
  }) and every key: (Text, Int) { key.0 == id or now.pieces.row(key) == was.pieces.row(key) }
}

// A change to one revision only has to leave that one valid.
pub proof fn others_stay_valid(was: State, now: State, id: Str) {
  claim if is_valid(was) and differ_only_at(was, now, id) and is_valid_under(now, id) {
    is_valid(now)
  }
}
