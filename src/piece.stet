// A revision's bytes, which are stored in pieces as they arrive. Only this module can read them.
import server/store
import ./ledger { covers, in_order, max_file_bytes, Offset, Span }
import ./pack { Part }

// A run of a revision's bytes.
pub type Piece { bytes: List<u8>, pub readonly is_reused: Bool }

pub Piece is store.Row

pub fn Piece.size(self) -> Size { @bytes.size }

// By revision and offset.
pub type Pieces = store.Table<(Text, Int), Piece, store.OnDisk>

const max_piece_bytes = 64 << 10

// ## What claims say of a revision's pieces

// The byte at this offset is stored in a piece of this kind.
pub spec fn has_kind(pieces: Pieces, id: Str, at: Int, is_reused: Bool) -> Bool {
  any start: Int {
    pieces.row((id, start)) is some(it)
      and it.is_reused == is_reused
      and start <= at < start + it.bytes.size
  }
}

pub spec fn has_byte(pieces: Pieces, id: Str, at: Int) -> Bool {
  has_kind(pieces, id, at, true) or has_kind(pieces, id, at, false)
}

// No piece is empty, starts before the file does, or overlaps another.
pub spec fn are_apart(pieces: Pieces, id: Str) -> Bool {
  every start: Int {
    if pieces.row((id, start)) is some(it) {
      start >= 0 and it.bytes.size > 0 and every later: Int {
        if start < later and pieces.row((id, later)) is not none { start + it.bytes.size <= later }
      }
    }
  }
}

pub spec fn is_whole(pieces: Pieces, id: Str, length: Int) -> Bool {
  are_apart(pieces, id) and every at: Int { has_byte(pieces, id, at) == (0 <= at < length) }
}

// Each piece is what `file` has at that offset.
pub spec fn are_parts_of(pieces: Pieces, id: Str, file: [u8]) -> Bool {
  every start: Int {
    if pieces.row((id, start)) is some(it) { appears_at(file, it.bytes, start) }
  }
}

// Any piece that's new or changed is this revision's, and is what `bytes` has at its place in the
// file. They start at `offset`.
pub spec fn gains_only(was: Pieces, now: Pieces, id: Str, bytes: [u8], offset: Int) -> Bool {
  every key: (Text, Int) {
    if now.row(key) is some(it) and was.row(key) != it {
      key.0 == id and appears_at(bytes, it.bytes, key.1 - offset)
    }
  }
}

// The same, where the bytes are those of any one of a pack's parts.
pub spec fn gains_only_from(was: Pieces, now: Pieces, id: Str, parts: [Part]) -> Bool {
  every key: (Text, Int) {
    if now.row(key) is some(it) and was.row(key) != it {
      key.0 == id and any part in parts { appears_at(part.bytes, it.bytes, key.1 - part.offset) }
    }
  }
}

pub spec fn all_stay(was: Pieces, now: Pieces) -> Bool {
  every key: (Text, Int) { was.row(key) is none or now.row(key) == was.row(key) }
}

pub spec fn all_lie_from(pieces: Pieces, id: Str, from: Int) -> Bool {
  every start: Int {
    pieces.row((id, start)) is none or from <= start < max_file_bytes
  }
}

spec fn is_gap(pieces: Pieces, id: Str, from: Int, to: Int) -> Bool {
  every at in from..to { not has_byte(pieces, id, at) }
}

spec fn are_gaps(pieces: Pieces, id: Str, spans: [Span]) -> Bool {
  in_order(spans, max_file_bytes)
    and every span in spans { is_gap(pieces, id, span.start, span.end) }
}

// ## Reading

// Returns the bytes that a revision has so far, in order, without the gaps between them.
pub fn held_bytes(pieces: Pieces, id: Str) -> List<u8> {
  // If there are no gaps, they're the pieces' bytes, each at its own offset, and no others.
  claim every length: Size {
    if is_whole(pieces, id, length) { result.size == length and are_parts_of(pieces, id, result) }
  }

  var bytes = List<u8>()
  for row in pieces.all().under(id) {
    invariant every length: Size {
      if is_whole(pieces, id, length) {
        bytes.size <= length and has_read(pieces, id, _rest.rows_left(), bytes)
      }
    }

    spec before = bytes
    spec (start, it) = (row.key().1, row.value())
    bytes.extend(row.value().bytes)
    prove row.key().0 == id and pieces.row((id, start)) == it
    prove every length: Size {
      if is_whole(pieces, id, length) { start == before.size and bytes.size <= length }
    } by {
      if is_whole(pieces, id, length) {
        has_its_ends(pieces, id, start)
        prove before.size <= start
        prove has_byte(pieces, id, before.size)
      }
    }
  }

  prove every length: Size {
    if is_whole(pieces, id, length) { not has_byte(pieces, id, bytes.size) }
  }

  bytes
}

// Each piece is in `bytes` at its own offset, or else it's among those `left` and lies past them.
spec fn has_read(pieces: Pieces, id: Str, left: SpecMap<(Text, Int), Piece>, bytes: [u8]) -> Bool {
  every start: Int {
    if pieces.row((id, start)) is some(it) {
      if left.get((id, start)) is none {
        appears_at(bytes, it.bytes, start)
      } else {
        bytes.size <= start
      }
    }
  }
}

proof fn has_its_ends(pieces: Pieces, id: Str, start: Int) {
  claim if pieces.row((id, start)) is some(it) and it.bytes.size > 0 {
    has_kind(pieces, id, start, it.is_reused)
      and has_kind(pieces, id, start + it.bytes.size - 1, it.is_reused)
  }
}

// Pieces with no gaps between them make up just one file.
pub proof fn make_one_file(pieces: Pieces, id: Str, file: [u8]) {
  claim if is_whole(pieces, id, file.size) and are_parts_of(pieces, id, file) {
    every other: List<u8> {
      if other.size == file.size and are_parts_of(pieces, id, other) { other == file }
    }
  }
}

// ## Adding and removing

// Stores these spans of a revision from `bytes`, which start at `offset` in the file.
pub fn add_pieces(
  edit pieces: Pieces,
  id: Str,
  spans: [Span],
  bytes: [u8],
  offset: Size,
  is_reused: Bool,
) {
  claim all_stay(old pieces, pieces) and gains_only(old pieces, pieces, id, bytes, offset)
  claim every at: Int, kind: Bool {
    has_kind(pieces, id, at, kind)
      == (has_kind(old pieces, id, at, kind) or (kind == is_reused and covers(spans, at)))
  }

  claim if are_apart(old pieces, id) and are_gaps(old pieces, id, spans) { are_apart(pieces, id) }

  for index, span in spans {
    invariant every at: Int, kind: Bool {
      has_kind(pieces, id, at, kind)
        == (has_kind(old pieces, id, at, kind)
          or (kind == is_reused and covers(spans[..index], at)))
    }

    invariant if are_apart(old pieces, id) and are_gaps(old pieces, id, spans) {
      are_apart(pieces, id)
    }

    add_span(edit pieces, id, span, bytes, offset, is_reused)
  }
}

// The revision has gained just the offsets from `from` up to `to`, in pieces of this kind.
spec fn has_filled(was: Pieces, now: Pieces, id: Str, from: Int, to: Int, is_reused: Bool) -> Bool {
  (if are_apart(was, id) and is_gap(was, id, from, to) { are_apart(now, id) })
    and every at: Int, kind: Bool {
      has_kind(now, id, at, kind)
        == (has_kind(was, id, at, kind) or (kind == is_reused and from <= at < to))
    }
}

fn add_span(edit pieces: Pieces, id: Str, span: Span, bytes: [u8], offset: Size, is_reused: Bool) {
  claim all_stay(old pieces, pieces) and gains_only(old pieces, pieces, id, bytes, offset)
  claim has_filled(old pieces, pieces, id, span.start, span.end, is_reused)

  var start = span.start
  while start < span.end {
    invariant has_filled(old pieces, pieces, id, span.start, start, is_reused)

    end = min(start + max_piece_bytes, span.end)
    add_piece(edit pieces, id, start, bytes[start - offset..end - offset], is_reused)
    start = end
  }
}

fn add_piece(edit pieces: Pieces, id: Str, start: Offset, bytes: [u8], is_reused: Bool) {
  require bytes.size > 0
  claim all_stay(old pieces, pieces) and gains_only(old pieces, pieces, id, bytes, start)
  claim has_filled(old pieces, pieces, id, start, start + bytes.size, is_reused)

  pieces.insert((id, start), Piece { bytes, is_reused })
}

pub fn remove_reused_pieces(edit pieces: Pieces, id: Str) {
  claim every key: (Text, Int) {
    if key.0 == id and (old pieces).row(key)?.is_reused == true {
      pieces.row(key) is none
    } else {
      pieces.row(key) == (old pieces).row(key)
    }
  }

  claim every at: Int {
    not has_kind(pieces, id, at, true)
      and has_kind(pieces, id, at, false) == has_kind(old pieces, id, at, false)
  }

  claim if are_apart(old pieces, id) { are_apart(pieces, id) }

  var keys = List<(Text, Int)>()
  for row in pieces.all().under(id) {
    invariant every key: (Text, Int) {
      keys.has(key)
        == (key.0 == id
          and pieces.row(key)?.is_reused == true
          and _rest.rows_left().get(key) is none)
    }

    if row.value().is_reused { keys.push(row.key()) }
  }

  for key in keys { pieces.remove(key) }
}
