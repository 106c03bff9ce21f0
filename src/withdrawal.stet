// The route by which the station withdraws a revision, and the clearing of that revision's pieces.
import error
import server/http { Request, Response }
import server/jobs
import server/saved_state { Tx }
import server/verbs { Verbs }
import ./access { Electrician }
import ./health
import ./ledger { max_file_bytes }
import ./piece { all_lie_from, Pieces }
import ./state { database, Leftover, State }
import ./validity {
  differ_only_at, is_valid, is_valid_under, loses_nothing, others_stay_valid, pieces_match_revision,
}

pub fn add_routes(edit router: http.Router<Text>) {
  // It may have to read a whole file.
  router.with(http.Options { cpu: 10s, memory: 1 << 30 }, heavy => {
    heavy.write("DELETE /revisions/:id", withdraw_revision)
  })

  router.background(() => {
    jobs.when_due(database, state => state.leftovers.times(it => it.due), clear_due_leftover)
  })
}

fn withdraw_revision(caller: Electrician, request: Request, id: Str) -> Response {
  health.write_change(request, caller.user, (state, tx) => {
    state.withdrawals.note(request)
    remove_revision(edit state, id, tx.now)
    http.empty(204)
  })
}

fn clear_due_leftover(edit state: State, edit _tx: Tx, id: Str) { clear_leftover(edit state, id) }

// The revision goes at once. If it has very many pieces, some are left for `clear_leftover`.
pub fn remove_revision(edit state: State, id: Str, now: Moment) {
  require state.withdrawals.has(id)
  claim if is_valid(old state) { is_valid(state) }
  claim loses_nothing(old state, state)
  claim differ_only_at(old state, state, id)
  claim succeeds == ((old state).revisions.row(id) is some(was) and was.status is not :released)
  claim if succeeds { state.revisions.row(id) is none }

  revision = error.found(state.revisions.get(id))
  if revision.status is :released {
    fail error.conflict("a released revision can't be withdrawn", code: "released")
  }

  prove if is_valid(state) { pieces_match_revision(state.pieces, id, revision) }
  state.revisions.remove(id)
  bytes = revision.ledger.reused_bytes() + revision.ledger.uploaded_bytes
  clear_some(edit state, id, Leftover { bytes, from: 0, clear_at: now })
  proof others_stay_valid(old state, state, id)
}

pub fn clear_leftover(edit state: State, id: Str) {
  require not state.revisions.has(id)
  claim if is_valid(old state) { is_valid(state) }
  claim loses_nothing(old state, state)
  claim differ_only_at(old state, state, id)

  leftover = state.leftovers.get(id) else panic("a row that's due is there")
  clear_some(edit state, id, leftover)
  proof others_stay_valid(old state, state, id)
}

fn clear_some(edit state: State, id: Str, leftover: Leftover) {
  claim differ_only_at(old state, state, id)
  claim identical(state, State { ..old state, pieces: state.pieces, leftovers: state.leftovers })
  claim if (old state).revisions.row(id) is none
      and all_lie_from((old state).pieces, id, leftover.from) {
    is_valid_under(state, id)
  }

  (bytes, rest) = remove_next_pieces(edit state.pieces, id, leftover.from)
  from = rest else return state.leftovers.remove(id)

  // A step that's due has to change its row's time.
  clear_at = leftover.clear_at + 1ms
  state.leftovers.put(id, Leftover { bytes: leftover.bytes - bytes, from, clear_at })
}

// Other writers wait for a change, and a revision can have millions of pieces.
const pieces_per_change = 5_000

// Removes a revision's next few pieces. Returns how many bytes they held, and where the rest start
// if there are any. The disk is slow to pass over removed rows, so it's told where to begin.
fn remove_next_pieces(edit pieces: Pieces, id: Str, from: Int) -> (Int, Int?) {
  claim every key: (Text, Int) {
    pieces.row(key) == (old pieces).row(key) or (key.0 == id and pieces.row(key) is none)
  }

  claim if all_lie_from(old pieces, id, from) {
    all_lie_from(pieces, id, result.1 else max_file_bytes)
  }

  keys = pieces.all().under(id).from((id, from)).limit(pieces_per_change + 1).keys()
  rest = keys.get(pieces_per_change).map(key => key.1)
  removed = pieces.remove_range(:between((id, from), (id, rest else max_file_bytes)))
  (removed.sum(it => it.1.size()), rest)
}
