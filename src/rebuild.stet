// The changes that build a revision up, each of which edits its ledger and its pieces together.
import error
import ./ledger { Span }
import ./piece { add_pieces, held_bytes, remove_reused_pieces }
import ./revision { Revision }
import ./state { State }

// `draft` has the revision's reused bytes in their places.
pub fn begin(edit state: State, id: Str, take revision: Revision, draft: [u8]) {
  add_pieces(edit state.pieces, id, revision.ledger.reused, draft, 0, is_reused: true)
  save(edit state, id, revision)
}

// Stores those of the bytes that the revision is missing.
pub fn receive(edit state: State, id: Str, offset: Size, bytes: [u8]) {
  var revision = error.found(state.revisions.get(id))
  error.check(offset <= revision.declared.length - bytes.size, "the bytes run past the file's end")
  if bytes.is_empty() { return }

  accepted = revision.accept(Span { start: offset, end: offset + bytes.size })
  add_pieces(edit state.pieces, id, accepted, bytes, offset, is_reused: false)
  save(edit state, id, revision)
}

pub fn withdraw(edit state: State, id: Str) {
  if error.found(state.revisions.get(id)).status is :released {
    fail error.conflict("a released revision can't be withdrawn", code: "released")
  }

  state.revisions.remove(id)
  _ = state.pieces.remove_range(:under(id))
}

// A file is checked in the change that completes it, so a crash can't leave one unchecked.
fn save(edit state: State, id: Str, take revision: Revision) {
  if revision.is_ready_to_check() {
    revision.check(held_bytes(state.pieces, id))
    if revision.status is :receiving { remove_reused_pieces(edit state.pieces, id) }
  }

  state.revisions.put(id, revision)
}
