import ./clients { record, record_header }

// Returns the file with a dot for each byte that wasn't sent, and why the pack was refused.
fn unpack(pack: [u8], chunk_size: Size, file_length: Offset = 10) -> (Text, Text) {
  var reader = Reader(file_length), file = List.filled(file_length, u8('.'))
  for chunk in pack.chunks(chunk_size) {
    for part in reader.read(chunk) {
      for i, byte in part.bytes { file[part.offset + i] = byte }
    }
  }

  reader.finish() catch e { return (file.utf8_lossy(), "{e.reason}") }
  (file.utf8_lossy(), "")
}

test "records are read however their bytes are divided" {
  pack = concat([record(1, "bc"), record(3, "d"), record(7, "hij")])
  expect unpack(pack, each(1..=30)) == (".bcd...hij", "")
  expect unpack("", 1) == ("..........", "")
}

test "reading stops at a bad record" {
  (offset, length, why) = each(
    (5, 0, "has a length of zero"),
    (9, 2, "runs past the file's end"),
    (0xffff_ffff, 2, "runs past the file's end"),
    (5, 0xffff_ffff, "runs past the file's end"),
    (2, 2, "starts before the previous record's end"),
    (0, 1, "starts before the previous record's end"),
  )
  pack = concat([record(1, "bc"), record_header(offset, length), record(7, "hij")])
  expect unpack(pack, each(1, 7, 99)) == (".bc.......", "record 2 {why}")
}

test "a pack that ends inside a record gives what it has" {
  pack = concat([record(1, "bc"), record(7, "hij")])
  (size, file) = each((11, ".bc......."), (18, ".bc......."), (20, ".bc....hi."))
  expect unpack(pack[..size], each(1, 99))
    == (file, "record 2 is cut short, since the body ends inside it")
}

test "a pack has at most 10,000 records" {
  pack = List.filled_by(10_001, at => record(at, "x")).flat_map(it => it)
  file = "x".repeat(10_000) + "."
  expect unpack(pack[..90_000], 999, 10_001) == (file, "")
  expect unpack(pack, 999, 10_001) == (file, "record 10001 is one more than a pack can have")
}
