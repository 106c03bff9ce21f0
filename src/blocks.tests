import ./clients { sealed }

fn describe(file: [u8], block_size: BlockSize) -> Description {
  checksums = file.chunks(block_size)
    .map(block => Checksum { rolling: crc.crc32(0, block), strong: strong_checksum(block) })
  Description { length: file.size, block_size, checksums }
}

test "blocks are found at any offset, in any order and in several files" {
  (first, second, third, last) =
    ("L1 -> breaker 01", "L2 -> breaker 02", "L3 -> breaker 03", "earth")
  var search = Search(describe(first + second + third + first + last, 16))
  search.scan("?{third}??{last}")
  expect search.found() == [Span { start: 32, end: 48 }, Span { start: 64, end: 69 }]
  search.scan("???{first}")
  expect search.found() == [Span { start: 0, end: 16 }, Span { start: 32, end: 69 }]
  expect not search.is_done()
  search.scan(second)
  expect search.is_done() and search.draft == (first + second + third + first + last).bytes
}

test "a rolling checksum alone isn't a match, and doesn't hide another block that shares it" {
  stored = "L1 -> breaker 01"
  real = describe(stored, 16).checksums[0]
  checksums = [Checksum { ..real, strong: real.strong ^ 1 }, real]
  var search = Search(Description { length: 32, block_size: 16, checksums })
  search.scan(stored)
  expect search.found() == [Span { start: 16, end: 32 }]
}

test "a checksum that misleads at every offset is hashed only up to the limit, unlike the others" {
  (zeros, wire) = (List.filled(16, u8(0)), "L1 -> breaker 01")
  var description = describe(concat([zeros, wire]), 16)
  description.checksums[0].strong ^= 1
  var wanted = Wanted(1, max_waste: 100 * (16 + hash_overhead))
  wanted.add(description.checksums[0], 0)
  for _ in 0..100 {
    expect wanted.is_worth_hashing(crc.crc32(0, zeros), 16, distance: 17)
    _ = wanted.take_matches(crc.crc32(0, zeros), zeros)
  }

  expect not wanted.is_worth_hashing(crc.crc32(0, zeros), 16, distance: 17)

  var search = Search(description)
  search.scan(concat([List.filled(1_000, u8(0)), wire]), max_waste: 0)
  expect search.found() == [Span { start: 16, end: 32 }]
}

// Files are made of a few phrases of odd lengths, so that they often share blocks, at all offsets.
table Phrase | text: Str {
  fuse       | "fuse 13A"
  cable      | "cable 2.5 mm2 to the hut"
  dash       | "-"
  rule       | "-----------------"
}

fn written(phrases: [Phrase]) -> Text { phrases.map(it => it.text).join("") }

type SmallBlock = Int where 16 <= it <= 24

test "it finds just the blocks that a plain search does" (
  new: List<Phrase>,
  stored: List<List<Phrase>>,
  block_size: SmallBlock,
) {
  expect_plain_search(written(new), stored.map(it => written(it).into_bytes()), block_size)
}

// Some records of 8 bytes that follow each other in a long table, and then perhaps a stray byte.
data Run { first: RecordCount, count: RecordCount, has_stray_byte: Bool }
type RecordCount = Int where 0 <= it <= 40
type Runs = List<Run> where it.size <= 4

fn recorded(runs: [Run]) -> List<u8> {
  var file = List<u8>()
  for run in runs {
    for number in run.first..run.first + run.count { file.extend(sealed(number.zero_pad(4))) }
    if run.has_stray_byte { file.push(0) }
  }

  file
}

test "it does so even where many windows share a rolling checksum" (
  new: Runs,
  stored: List<Runs>,
  block_size: SmallBlock,
) {
  expect_plain_search(recorded(new), stored.map(it => recorded(it)), block_size)
}

fn records(first: RecordCount, count: RecordCount) -> List<u8> {
  recorded([Run { first, count, has_stray_byte: false }])
}

test "past the limit on waste, blocks that haven't moved are still found" {
  var search = Search(describe(records(0, 40), 16))
  search.scan(concat([records(0, 20), records(40, 4), records(24, 16)]), max_waste: 0)
  expect search.found() == [Span { start: 0, end: 160 }, Span { start: 192, end: 320 }]
}

test "false alarms among matches leave enough of the limit to find blocks that have moved" {
  var search = Search(describe(records(0, 40), 16))
  stored = concat([records(0, 36), records(40, 1), records(36, 4)])
  search.scan(stored, max_waste: 16 * (16 + hash_overhead))
  expect search.is_done()
}

fn expect_plain_search(file: [u8], sources: [List<u8>], block_size: BlockSize) {
  var search = Search(describe(file, block_size))
  for source in sources { search.scan(source) }

  found = search.found()
  for at in 0..file.size by block_size {
    end = min(at + block_size, file.size)
    is_stored = sources.any(source => source.contains(file[at..end]))
    expect found.any(span => span.start <= at and end <= span.end) == is_stored
    if is_stored { expect search.draft[at..end] == file[at..end] }
  }
}
