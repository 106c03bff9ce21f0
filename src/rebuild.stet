// The changes that build a revision up, each of which edits its ledger and its pieces together.
import error
import ./ledger { covers, empty_if_no_byte_is_covered, has_reused, in_order, max_file_bytes, Span }
import ./pack { Part }
import ./piece {
  add_pieces, are_parts_of, gains_only, gains_only_from, held_bytes, is_whole, make_one_file,
  remove_reused_pieces,
}
import ./revision { Revision }
import ./state { State }
import ./validity {
  differ_only_at, is_valid, lie_as_listed, loses_nothing, others_stay_valid, pieces_match_revision,
}

// `draft` has the revision's reused bytes in their places.
pub fn begin(edit state: State, id: Str, take revision: Revision, draft: [u8]) {
  require not state.revisions.has(id) and not state.leftovers.has(id)
  claim if is_valid(old state) and (old revision).is_new() { is_valid(state) }
  claim loses_nothing(old state, state)
  claim differ_only_at(old state, state, id)
    and gains_only((old state).pieces, state.pieces, id, draft, 0)
  claim is_saved_as(old revision, state.revisions.row(id))

  // If the reused bytes make up the declared file, it's released.
  claim if is_valid(old state)
      and (old revision).is_new()
      and (old revision).ledger.missing.is_empty()
      and (old revision).declared.matches(draft) {
    state.revisions.row(id)?.status == :released
  }

  add_pieces(edit state.pieces, id, revision.ledger.reused, draft, 0, is_reused: true)
  prove if is_valid(old state) { pieces_match_revision((old state).pieces, id, none) }
  prove if is_valid(old state) { are_parts_of(state.pieces, id, draft) }

  save(edit state, id, revision)
  proof others_stay_valid(old state, state, id)
}

// Reuses those of the found bytes that the revision is missing, unless a mismatch asked for them
// afresh. `draft` has them in their places.
pub fn fill_gaps(edit state: State, id: Str, found: [Span], draft: [u8]) {
  proved require in_order(found, max_file_bytes)
  claim if is_valid(old state) { is_valid(state) }
  claim loses_nothing(old state, state)
  claim differ_only_at(old state, state, id)
    and gains_only((old state).pieces, state.pieces, id, draft, 0)

  spec row = (old state).revisions.row(id)
  claim succeeds == (row is not none)
  claim if row is some(was)
      and not was.has_mismatched()
      and any at: Int { covers(was.ledger.missing, at) and covers(found, at) } {
    state.revisions.row(id) is some(now) and has_gained(was, now, found)
  } else {
    identical(state, old state)
  }

  // If the found bytes and the stored ones make up the declared file, it's released.
  claim every file: List<u8> {
    if is_valid(old state)
        and row is some(was)
        and was.status is :receiving
        and not was.has_mismatched()
        and has_every_gap(found, was)
        and was.declared.matches(file)
        and are_parts_of((old state).pieces, id, file)
        and agree_on(found, file, draft) {
      state.revisions.row(id)?.status == :released
    }
  }

  var revision = error.found(state.revisions.get(id))
  prove if is_valid(state) { pieces_match_revision(state.pieces, id, row) }
  proof empty_if_no_byte_is_covered(revision.ledger.missing)
  filled = revision.reuse(found)
  proof empty_if_no_byte_is_covered(filled)
  if filled.is_empty() { return }

  proof empty_if_no_byte_is_covered(revision.ledger.missing)
  add_pieces(edit state.pieces, id, filled, draft, 0, is_reused: true)
  prove if is_valid(old state) { lie_as_listed(state.pieces, id, revision.ledger) }
  prove every file: List<u8> {
    if is_valid(old state)
        and are_parts_of((old state).pieces, id, file)
        and agree_on(found, file, draft) {
      are_parts_of(state.pieces, id, file)
    }
  }

  save(edit state, id, revision)
  proof others_stay_valid(old state, state, id)
}

spec fn agree_on(spans: [Span], file: [u8], draft: [u8]) -> Bool {
  file.size == draft.size and every at in 0..file.size {
    if covers(spans, at) { file[at] == draft[at] }
  }
}

spec fn has_every_gap(found: [Span], revision: Revision) -> Bool {
  every at: Int { covers(found, at) or not covers(revision.ledger.missing, at) }
}

// It reuses what was found, unless that completes a file that doesn't match. Then all that hasn't
// been uploaded is asked for.
pub spec fn has_gained(was: Revision, now: Revision, found: [Span]) -> Bool {
  now.declared_at == was.declared_at
    and now.status is not :failed
    and if has_every_gap(found, was) and now.status is not :released {
      now.has_mismatched()
        and now.ledger.reused.is_empty()
        and every at: Int { now.ledger.is_uploaded(at) == was.ledger.is_uploaded(at) }
    } else {
      has_reused(was.ledger, now.ledger, found)
    }
}

// Stores those of the bytes that the revision is missing.
pub fn receive(edit state: State, id: Str, offset: Size, bytes: [u8]) {
  claim if is_valid(old state) { is_valid(state) }
  claim loses_nothing(old state, state)
  claim differ_only_at(old state, state, id)
    and gains_only((old state).pieces, state.pieces, id, bytes, offset)

  // An upload that fits its file is never refused, and each missing byte in it becomes an uploaded
  // one.
  spec row = (old state).revisions.row(id)
  spec end = offset + bytes.size
  claim succeeds == (row is some(was) and end <= was.declared.length)
  claim if succeeds and row is some(was) {
    state.revisions.row(id) is some(now) and every at: Int {
      now.ledger.is_uploaded(at)
        == (was.ledger.is_uploaded(at) or (offset <= at < end and covers(was.ledger.missing, at)))
    }
  }

  // The last bytes have the file checked, and until then the reused ones stay.
  claim if succeeds
      and is_valid(old state)
      and row is some(was)
      and state.revisions.row(id) is some(now) {
    if was.status is :receiving and is_completed_by(was, offset, end) {
      is_checked(was, now)
    } else {
      now.status == was.status and now.ledger.reused == was.ledger.reused
    }
  }

  // If those bytes and the stored ones make up the declared file, it's released.
  claim every file: List<u8> {
    if succeeds
        and is_valid(old state)
        and row is some(was)
        and was.status is :receiving
        and is_completed_by(was, offset, end)
        and was.declared.matches(file)
        and are_parts_of((old state).pieces, id, file)
        and appears_at(file, bytes, offset) {
      state.revisions.row(id)?.status == :released
    }
  }

  var revision = error.found(state.revisions.get(id))
  error.check(offset <= revision.declared.length - bytes.size, "the bytes run past the file's end")
  prove if is_valid(state) { pieces_match_revision(state.pieces, id, row) }
  proof empty_if_no_byte_is_covered(revision.ledger.missing)
  if bytes.is_empty() or revision.status is not :receiving { return }

  accepted = revision.accept(Span { start: offset, end: offset + bytes.size })
  proof empty_if_no_byte_is_covered(revision.ledger.missing)
  add_pieces(edit state.pieces, id, accepted, bytes, offset, is_reused: false)
  prove if is_valid(old state) { lie_as_listed(state.pieces, id, revision.ledger) }
  prove every file: List<u8> {
    if are_parts_of((old state).pieces, id, file) and appears_at(file, bytes, offset) {
      are_parts_of(state.pieces, id, file)
    }
  }

  save(edit state, id, revision)
  proof others_stay_valid(old state, state, id)
}

// Stores a pack's parts as plain uploads, one after another. So if one completes a file that
// doesn't match, the later ones can fill what's asked for afresh.
pub fn receive_each(edit state: State, id: Str, parts: [Part]) {
  claim if is_valid(old state) { is_valid(state) }
  claim loses_nothing(old state, state)
  claim differ_only_at(old state, state, id)

  // Whatever is stored is what one of the parts has for that place.
  claim gains_only_from((old state).pieces, state.pieces, id, parts)

  // Parts that fit their file are never refused. Each missing byte in them becomes an uploaded one,
  // and no byte outside them does.
  spec row = (old state).revisions.row(id)
  claim if row is some(was) {
    succeeds == every part in parts { part.offset + part.bytes.size <= was.declared.length }
  }

  claim if succeeds and row is some(was) { has_taken(was, state.revisions.row(id), parts) }

  for part in parts { receive(edit state, id, part.offset, part.bytes) }
}

spec fn has_taken(was: Revision, row: Revision?, parts: [Part]) -> Bool {
  row is some(now) and every at: Int {
    if any part in parts { part.offset <= at < part.offset + part.bytes.size } {
      now.ledger.is_uploaded(at) or not covers(was.ledger.missing, at)
    } else {
      now.ledger.is_uploaded(at) == was.ledger.is_uploaded(at)
        and (covers(now.ledger.missing, at) or not covers(was.ledger.missing, at))
    }
  }
}

spec fn is_completed_by(revision: Revision, start: Int, end: Int) -> Bool {
  every at: Int {
    if covers(revision.ledger.missing, at) { start <= at < end }
  }
}

// It was released, or else just its reused ranges are asked for. It only fails if it has none.
spec fn is_checked(was: Revision, now: Revision) -> Bool {
  now.has_mismatched() == (was.has_mismatched() or now.status is :receiving)
    and if now.status is :released {
      now.ledger.reused == was.ledger.reused
    } else {
      now.ledger.missing == was.ledger.reused
        and now.ledger.reused.is_empty()
        and (now.status is :failed) == was.ledger.reused.is_empty()
    }
}

// It's saved as it is, unless it has all of its bytes and so is checked first.
spec fn is_saved_as(revision: Revision, row: Revision?) -> Bool {
  row is some(saved)
    and saved.declared == revision.declared
    and saved.declared_at == revision.declared_at
    and if revision.is_ready_to_check() { is_checked(revision, saved) } else { saved == revision }
}

// A file is checked in the change that completes it, so a crash can't leave one unchecked.
fn save(edit state: State, id: Str, take revision: Revision) {
  claim differ_only_at(old state, state, id) and identical(state.leftovers, (old state).leftovers)
  claim if (old revision).status is :receiving
      and lie_as_listed((old state).pieces, id, (old revision).ledger) {
    pieces_match_revision(state.pieces, id, state.revisions.row(id))
  }

  claim every key: (Text, Int) {
    state.pieces.row(key) == (old state).pieces.row(key)
      or (state.pieces.row(key) is none and (old state).pieces.row(key)?.is_reused == true)
  }

  claim is_saved_as(old revision, state.revisions.row(id))
  claim every file: List<u8> {
    if (old revision).is_ready_to_check()
        and lie_as_listed((old state).pieces, id, (old revision).ledger)
        and (old revision).declared.matches(file)
        and are_parts_of((old state).pieces, id, file) {
      state.revisions.row(id)?.status == :released
    }
  }

  if revision.is_ready_to_check() {
    rebuilt = held_bytes(state.pieces, id)
    prove if lie_as_listed(state.pieces, id, revision.ledger) {
      is_whole(state.pieces, id, revision.declared.length)
    }

    proof make_one_file(state.pieces, id, rebuilt)
    revision.check(rebuilt)
    if revision.status is :receiving { remove_reused_pieces(edit state.pieces, id) }
  }

  state.revisions.put(id, revision)
}
