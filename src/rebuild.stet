// The changes that build a revision up, each of which edits its ledger and its pieces together.
import error
import ./ledger { Span }
import ./piece { add_pieces, held_bytes, is_whole, make_one_file, remove_reused_pieces }
import ./revision { Revision }
import ./state { State }
import ./validity { differ_only_at, is_valid, is_valid_at, lie_as_listed, others_stay_valid }

// `draft` has the revision's reused bytes in their places.
pub fn begin(edit state: State, id: Str, take revision: Revision, draft: [u8]) {
  require not state.revisions.has(id)
  claim if is_valid(old state) and (old revision).is_new() { is_valid(state) }
  claim differ_only_at(old state, state, id)

  add_pieces(edit state.pieces, id, revision.ledger.reused, draft, 0, is_reused: true)
  prove if is_valid(old state) { is_valid_at((old state).pieces, id, none) }
  prove if is_valid(old state) and revision.is_new() {
    lie_as_listed(state.pieces, id, revision.ledger)
  }

  save(edit state, id, revision)
  proof others_stay_valid(old state, state, id)
}

// Stores those of the bytes that the revision is missing.
pub fn receive(edit state: State, id: Str, offset: Size, bytes: [u8]) {
  claim if is_valid(old state) { is_valid(state) }
  claim differ_only_at(old state, state, id)

  var revision = error.found(state.revisions.get(id))
  error.check(offset <= revision.declared.length - bytes.size, "the bytes run past the file's end")
  if bytes.is_empty() or revision.status is not :receiving { return }

  accepted = revision.accept(Span { start: offset, end: offset + bytes.size })
  add_pieces(edit state.pieces, id, accepted, bytes, offset, is_reused: false)
  prove if is_valid(old state) {
    is_valid_at((old state).pieces, id, (old state).revisions.row(id))
  }

  prove if is_valid(old state) { lie_as_listed(state.pieces, id, revision.ledger) }
  save(edit state, id, revision)
  proof others_stay_valid(old state, state, id)
}

pub fn withdraw(edit state: State, id: Str) {
  claim if is_valid(old state) { is_valid(state) }
  claim differ_only_at(old state, state, id)

  if error.found(state.revisions.get(id)).status is :released {
    fail error.conflict("a released revision can't be withdrawn", code: "released")
  }

  state.revisions.remove(id)
  _ = state.pieces.remove_range(:under(id))
  proof others_stay_valid(old state, state, id)
}

// A file is checked in the change that completes it, so a crash can't leave one unchecked.
fn save(edit state: State, id: Str, take revision: Revision) {
  claim differ_only_at(old state, state, id)
  claim if (old revision).status is :receiving
      and lie_as_listed((old state).pieces, id, (old revision).ledger) {
    is_valid_at(state.pieces, id, state.revisions.row(id))
  }

  if revision.is_ready_to_check() {
    rebuilt = held_bytes(state.pieces, id)
    prove if lie_as_listed(state.pieces, id, revision.ledger) {
      is_whole(state.pieces, id, revision.declared.length)
    }

    proof make_one_file(state.pieces, id, rebuilt)
    revision.check(rebuilt)
    if revision.status is :receiving { remove_reused_pieces(edit state.pieces, id) }
  }

  state.revisions.put(id, revision)
}
