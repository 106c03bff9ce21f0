// The changes that build a revision up, each of which edits its ledger and its pieces together.
import error
import ./ledger { Span }
import ./revision { Revision }
import ./state { Piece, State }

// `draft` has the revision's reused bytes in their places.
pub fn begin(edit state: State, id: Str, take revision: Revision, draft: [u8]) {
  for span in revision.ledger.reused {
    add_pieces(edit state, id, span.start, draft[span.start..span.end], is_reused: true)
  }

  save(edit state, id, revision)
}

// Stores those of the bytes that the revision is missing.
pub fn receive(edit state: State, id: Str, offset: Size, bytes: [u8]) {
  var revision = error.found(state.revisions.get(id))
  error.check(offset <= revision.declared.length - bytes.size, "the bytes run past the file's end")
  if bytes.is_empty() { return }

  for span in revision.accept(Span { start: offset, end: offset + bytes.size }) {
    add_pieces(
      edit state,
      id,
      span.start,
      bytes[span.start - offset..span.end - offset],
      is_reused: false,
    )
  }

  save(edit state, id, revision)
}

pub fn withdraw(edit state: State, id: Str) {
  if error.found(state.revisions.get(id)).status is :released {
    fail error.conflict("a released revision can't be withdrawn", code: "released")
  }

  state.revisions.remove(id)
  _ = state.pieces.remove_range(:under(id))
}

const max_piece_bytes = 64 << 10

fn add_pieces(edit state: State, id: Str, offset: Size, bytes: [u8], is_reused: Bool) {
  for at in 0..bytes.size by max_piece_bytes {
    state.pieces.insert((id, offset + at), Piece {
      bytes: bytes[at..].first_items(max_piece_bytes),
      is_reused,
    })
  }
}

// A file is checked in the change that completes it, so a crash can't leave one unchecked.
fn save(edit state: State, id: Str, take revision: Revision) {
  if revision.is_ready_to_check() {
    revision.check(state.held_bytes(id))
    if revision.status is :receiving { remove_reused_pieces(edit state, id) }
  }

  state.revisions.put(id, revision)
}

fn remove_reused_pieces(edit state: State, id: Str) {
  var keys = List<(Text, Int)>()
  for row in state.pieces.all().under(id) {
    if row.value().is_reused { keys.push(row.key()) }
  }

  for key in keys { state.pieces.remove(key) }
}
