// Chooses the stored revisions that are related to a declared one, and reuses its blocks from them.
import ./blocks { Description, Search }
import ./ledger { covers, empty_if_no_byte_is_covered }
import ./names { FileName }
import ./piece { gains_only, held_bytes }
import ./rebuild
import ./revision { Declaration, Revision }
import ./state { State }
import ./validity { differ_only_at, is_valid, loses_nothing }

// This bounds the time that one declaration takes.
const max_sources = 16

pub fn search(
  state: State,
  description: Description,
  related: [FileName],
  left_out: Text?,
) -> Search {
  claim result.description == description

  var found = Search(description)

  // Nothing that's found could be used.
  if left_out is some(id) and state.revisions.read(id, it => it.has_mismatched()) == true {
    return found
  }

  for id in sources(state, related, left_out) {
    if found.is_done() { break }
    found.scan(held_bytes(state.pieces, id))
  }

  found
}

// Stores a new revision, along with the blocks that were found for it.
pub fn begin_with(edit state: State, id: Str, declared: Declaration, found: Search, now: Moment) {
  claim if is_valid(old state) { is_valid(state) }
  claim loses_nothing(old state, state)
  claim state.revisions.row(id)?.declared == declared

  // It reuses just the found blocks, from their places in the draft, unless they're the whole file
  // and don't match it.
  claim gains_only((old state).pieces, state.pieces, id, found.drafted_bytes(), 0)
  claim state.revisions.row(id) is some(it)
    and ((every at: Int { covers(it.ledger.reused, at) == found.has_found(at) })
      or (it.ledger.reused.is_empty() and every at in 0..declared.length { found.has_found(at) }))
  claim if is_valid(old state)
      and (every at in 0..declared.length { found.has_found(at) })
      and declared.matches(found.drafted_bytes()) {
    state.revisions.row(id)?.status == :released
  }

  revision = Revision(declared, found.found(), now)
  proof empty_if_no_byte_is_covered(revision.ledger.missing)
  rebuild.begin(edit state, id, revision, found.drafted_bytes())
}

// Gives a stored revision what it's missing of the blocks that were found for it.
pub fn carry_on_with(edit state: State, id: Str, found: Search) {
  claim if is_valid(old state) { is_valid(state) }
  claim loses_nothing(old state, state)
  claim gains_only((old state).pieces, state.pieces, id, found.drafted_bytes(), 0)

  // No other revision is made or changed, and nothing at all changes unless a missing byte was
  // found that no mismatch has asked for afresh.
  claim differ_only_at(old state, state, id)
  claim if (old state).revisions.row(id) is some(was)
      and not was.has_mismatched()
      and any at: Int { covers(was.ledger.missing, at) and found.has_found(at) } {
    state.revisions.row(id) is some(now) and rebuild.has_gained(was, now, found.found())
  } else {
    identical(state, old state)
  }

  rebuild.fill_gaps(edit state, id, found.found(), found.drafted_bytes())
}

// Returns the newest revision of each name, then the next newest of each, and so on. Unfinished and
// failed ones count too, since their bytes have crossed the link and are checked block by block.
fn sources(state: State, related: [FileName], left_out: Text?) -> List<Text> {
  var ranked = List<(Int, Text)>()
  for name in Set.of(related) {
    newest =
      state.revisions.all_with_key(it => it.name, name).reversed().limit(max_sources + 1).keys()
    for age, id in newest.filter(it => it != left_out) { ranked.push((age, id)) }
  }

  ranked.sort_by(it => it.0)
  ranked.first_items(max_sources).map(it => it.1)
}
