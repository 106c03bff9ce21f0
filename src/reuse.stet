// Chooses the stored revisions that are related to a new one, and searches them for its blocks.
import ./blocks { Description, Search }
import ./names { FileName }
import ./piece { held_bytes }
import ./state { State }

// This bounds the time that one declaration takes.
const max_sources = 16

pub fn search(state: State, description: Description, related: [FileName]) -> Search {
  var found = Search(description)
  for id in sources(state, related) {
    if found.is_done() { break }
    found.scan(held_bytes(state.pieces, id))
  }

  found
}

// Returns the newest revision of each name, then the next newest of each, and so on. Unfinished and
// failed ones count too, since their bytes have crossed the link and are checked block by block.
fn sources(state: State, related: [FileName]) -> List<Text> {
  var ranked = List<(Int, Text)>()
  for name in Set.of(related) {
    newest = state.revisions.all_with_key(it => it.name, name).reversed().limit(max_sources).keys()
    for age, id in newest { ranked.push((age, id)) }
  }

  ranked.sort_by(it => it.0)
  ranked.first_items(max_sources).map(it => it.1)
}
