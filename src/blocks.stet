// Finds the blocks of a described file in stored files, at any offset.
import crc { crc32_of }
import sha256
import ./ledger { covers, in_order, join, Offset, Span }
import ./rolling { Roller, rolls_to_next }

pub type BlockSize = Int where 16 <= it <= 1 << 20

// `strong` is the first 8 bytes of the block's SHA-256. It's short to spare the link, so a match is
// only likely, and the checksum of the whole file has the last word.
pub data Checksum { rolling: u32, strong: u64 }

spec fn Checksum.is_of(self, block: [u8]) -> Bool {
  @rolling == crc32_of(0, block) and sha256.sha256(block).be64(0) == @strong
}

fn strong_checksum(block: [u8]) -> u64 {
  sha256.sha256(block).be64(0) else panic("a digest has 32 bytes")
}

// A file as its sender describes it. Only the last block may be shorter than `block_size`.
pub data Description { length: Offset, block_size: BlockSize, checksums: List<Checksum> }
  where checksums.size == length.ceil_div(block_size)

// This bounds how many gaps a file starts with. A sender picks a block size that keeps under it.
const max_blocks = 16_384

const packed_size = 12

// Reads the checksums as they're sent: for each block, its two numbers in big-endian order. Returns
// none if there are too many, or not one for each block.
pub fn Description.unpack(length: Offset, block_size: BlockSize, packed: [u8]) -> Description? {
  spec blocks = length.ceil_div(block_size)
  claim (result is not none) == (blocks <= 16_384 and packed.size == blocks * 12)
  claim if result is some(it) {
    it.length == length and it.block_size == block_size and every block, checksum in it.checksums {
      packed.be32(block * 12) == checksum.rolling and packed.be64(block * 12 + 4) == checksum.strong
    }
  }

  count = length.ceil_div(block_size)
  if count > max_blocks or packed.size != count * packed_size { return none }

  var checksums = List<Checksum>()
  for block in 0..count {
    at = block * packed_size
    checksums.push(Checksum { rolling: try packed.be32(at), strong: try packed.be64(at + 4) })
  }

  Description { length, block_size, checksums }
}

fn Description.span_of(self, block: Size) -> Span {
  Span { start: block * @block_size, end: min((block + 1) * @block_size, @length) }
}

spec fn Description.start_of(self, block: Int) -> Int { block * @block_size }

spec fn Description.end_of(self, block: Int) -> Int {
  min(block * @block_size + @block_size, @length)
}

// `draft` has bytes with the checksums of each block that's found, in that block's place.
spec fn are_in_place(description: Description, is_found: [Bool], draft: [u8]) -> Bool {
  is_found.size == description.checksums.size
    and draft.size == description.length
    and every block in 0..is_found.size {
      if is_found[block] { is_in_place(description, block, draft) }
    }
}

spec fn is_in_place(description: Description, block: Int, draft: [u8]) -> Bool {
  (start, end) = (description.start_of(block), description.end_of(block))
  0 <= start <= end <= draft.size
    and description.checksums.get(block) is some(it)
    and it.is_of(draft[start..end])
}

// `draft` is the described file, with zeros in place of the blocks that haven't been found.
pub type Search { pub readonly description: Description, is_found: List<Bool>, draft: List<u8> }
  claim are_in_place(@description, @is_found, @draft)

pub fn Search.new(take description: Description) -> Search {
  claim result.description == old description

  is_found = List.filled(description.checksums.size, false)
  draft = List.filled(description.length, u8(0))
  Search { description, is_found, draft }
}

pub spec fn Search.has_found(self, at: Int) -> Bool {
  any block in 0..@is_found.size {
    @is_found[block] and @description.start_of(block) <= at < @description.end_of(block)
  }
}

// These come from stored files, so package.stet says who may read them.
pub fn Search.drafted_bytes(self) -> [u8] { @draft }

pub fn Search.is_done(self) -> Bool { @is_found.all(it => it) }

// The parts of the draft that were found, in order, with neighboring blocks joined.
pub fn Search.found(self) -> List<Span> {
  claim in_order(result, @description.length)
  claim every at: Int { covers(result, at) == @has_found(at) }

  var spans = List<Span>()
  for block, is_found in @is_found {
    if not is_found { continue }
    span = @description.span_of(block)
    join(edit spans, span)
  }

  spans
}

pub fn Search.scan(edit self, stored: [u8], max_waste: Size = max_waste_per_pass) {
  claim @description == old @description

  @slide(stored, @description.block_size, max_waste)
  last_size = @description.length % @description.block_size
  if last_size > 0 { @slide(stored, last_size, max_waste) }
}

// Tries each offset of `stored` for the blocks of this size that haven't been found yet.
fn Search.slide(edit self, stored: [u8], size: Size, max_waste: Size) {
  var wanted = Wanted(@is_found.size, max_waste)
  for block, checksum in @description.checksums {
    invariant wanted.are_from(@description, size)

    if not @is_found[block] and @description.span_of(block).size() == size {
      wanted.add(checksum, block)
    }
  }

  if wanted.is_empty() or stored.size < size { return }
  roller = Roller(size)
  var rolling = crc.crc32(0, stored[..size]), last_match = 0
  for at in 0..=stored.size - size {
    invariant are_in_place(@description, @is_found, @draft) and wanted.are_from(@description, size)
    invariant rolling == crc32_of(0, stored[max(at - 1, 0)..max(at - 1, 0) + size])

    if at > 0 {
      proof rolls_to_next(roller, stored, at - 1)
      rolling = roller.roll(rolling, stored[at - 1], stored[at + size - 1])
    }

    if not wanted.may_have(rolling) { continue }
    if not wanted.is_worth_hashing(rolling, size, at - last_match) { continue }

    window = stored[at..at + size]
    for block in wanted.take_matches(rolling, window) {
      @place(block, window)
      last_match = at
    }

    if wanted.is_empty() { return }
  }
}

fn Search.place(edit self, block: Size, bytes: [u8]) {
  proved require @description.checksums.get(block) is some(it) and it.is_of(bytes)
  proved require bytes.size == @description.end_of(block) - @description.start_of(block)
  claim @description == old @description

  @is_found[block] = true
  start = @description.span_of(block).start
  @draft[start..start + bytes.size].copy_from(bytes)
}

// The blocks that one pass is looking for, by their rolling checksums. `filter` counts those
// checksums by their low bits, which rules out nearly every offset without a look in the map.
type Wanted {
  by_rolling: Map<u32, Candidates>,
  filter: List<i32>,
  // How many bytes have been hashed for false alarms, which are windows with a wanted rolling
  // checksum that turn out not to be a wanted block.
  waste: Int = 0,
  max_waste: Size,
}

type Candidates { by_strong: Map<u64, List<Size>> = Map(), false_alarms: Int = 0 }

// False alarms can come at nearly every offset, as in a long run of one byte, or in a file whose
// records each end in their own CRC-32. Hashing them all could take hours.
const max_waste_per_pass = 256 << 20

// A rolling checksum that has misled less often than this is never held to that limit.
const free_false_alarms = 8

// Hashing takes about as long as if the window had this many more bytes.
const hash_overhead = 128

fn Wanted.new(block_count: Size, max_waste: Size) -> Wanted {
  var slots = 256
  while slots < block_count * 16 { slots *= 2 }
  Wanted { by_rolling: Map(), filter: List.filled(slots, i32(0)), max_waste }
}

// Each candidate is a block of this size, and is listed under its own checksums.
spec fn Wanted.are_from(self, description: Description, size: Int) -> Bool {
  every rolling, candidates in @by_rolling {
    every strong, blocks in candidates.by_strong {
      every block in blocks { is_block(description, block, size, rolling, strong) }
    }
  }
}

spec fn is_block(
  description: Description,
  block: Int,
  size: Int,
  rolling: u32,
  strong: u64,
) -> Bool {
  description.checksums.get(block) is some(it)
    and it.rolling == rolling
    and it.strong == strong
    and description.end_of(block) - description.start_of(block) == size
}

fn Wanted.slot(self, rolling: u32) -> Int { Int(rolling) & (@filter.size - 1) }

fn Wanted.is_empty(self) -> Bool { @by_rolling.is_empty() }

fn Wanted.may_have(self, rolling: u32) -> Bool { @filter[@slot(rolling)] > 0 }

fn Wanted.add(edit self, checksum: Checksum, block: Size) {
  if not @by_rolling.has(checksum.rolling) { @filter[@slot(checksum.rolling)] += 1 }
  edit candidates = @by_rolling.get_or_insert(checksum.rolling, Candidates {})
  candidates.by_strong.get_or_insert(checksum.strong, []).push(block)
}

// As the waste mounts, a misleading checksum is tried only where a block is likeliest to be.
// `distance` is from the start of the last window that matched, or else of the file.
fn Wanted.is_worth_hashing(self, rolling: u32, size: Size, distance: Int) -> Bool {
  candidates = @by_rolling.get(rolling) else return false
  if candidates.false_alarms < free_false_alarms { return true }

  // An edit that moves nothing leaves blocks here, and these windows only add up to one file.
  if distance % size == 0 { return true }

  // Blocks seldom overlap, so half of the limit is saved for finding them again after a move.
  @waste < if distance < size { @max_waste / 2 } else { @max_waste }
}

// Returns the blocks that have both of this window's checksums, which are then no longer wanted.
fn Wanted.take_matches(edit self, rolling: u32, window: [u8]) -> List<Size> {
  claim every description: Description, size: Int {
    if (old self).are_from(description, size) {
      @are_from(description, size) and every block in result {
        is_block(description, block, size, rolling, strong_checksum(window))
      }
    }
  }

  edit candidates = @by_rolling.get(rolling) else return []
  matches = candidates.by_strong.swap_remove(strong_checksum(window)) else {
    candidates.false_alarms += 1
    @waste += window.size + hash_overhead
    return []
  }

  if candidates.by_strong.is_empty() {
    _ = @by_rolling.swap_remove(rolling)
    @filter[@slot(rolling)] -= 1
  }

  matches
}
