// Reads a pack's records as its bytes arrive. A record is an offset and a length, of 4 bytes each,
// and then that many of the file's bytes.
import error
import ./ledger { Offset }

pub const header_bytes = 8
pub const max_records = 10_000

// What has arrived at once of a record's bytes, and where they start in the file.
pub data Part { offset: Offset, bytes: List<u8> }

table Fault    | words: Literal {
  one_too_many | "is one more than a pack can have"
  empty        | "has a length of zero"
  past_the_end | "runs past the file's end"
  out_of_order | "starts before the previous record's end"
  cut_short    | "is cut short, since the body ends inside it"
}

fn Fault.in_record(self, number: Int) -> error.Error {
  error.bad_request("record {number} {@words}", code: "bad_pack")
}

pub type Reader {
  file_length: Offset,
  // How many good headers have been read.
  records: Size = 0,
  // The latest record still lacks the file's bytes from `at` up to `end`.
  at: Offset = 0,
  end: Offset = 0,
  // What has arrived of the next header.
  header: List<u8> = [],
  fault: Fault? = none,
}
  claim @at <= @end <= @file_length
  claim @header.size < header_bytes and (@at == @end or @header.is_empty())

pub fn Reader.new(file_length: Offset) -> Reader {
  claim every pack: List<u8>, at: Int, byte: u8 {
    result.owes(pack, at, byte) == carries(pack, file_length, 1, 0, at, byte)
  }

  Reader { file_length }
}

// Returns the file's bytes among the pack's next ones, as far as the first bad record.
pub fn Reader.read(edit self, bytes: [u8]) -> List<Part> {
  // So however a pack is divided, and wherever it's cut off, the parts have just what it carries.
  claim every rest: List<u8>, at: Int, byte: u8 {
    (old self).owes(bytes + rest, at, byte) == (have(result, at, byte) or @owes(rest, at, byte))
  }

  claim every at: Int, byte: u8 { not @owes([], at, byte) }

  var parts = List<Part>(), done: Size = 0
  while done < bytes.size and @fault is none {
    invariant done <= bytes.size and every rest: List<u8>, at: Int, byte: u8 {
      (old self).owes(bytes + rest, at, byte)
        == (have(parts, at, byte) or @owes(bytes[done..] + rest, at, byte))
    }

    if @at < @end {
      count = min(@end - @at, bytes.size - done)
      prove every rest: List<u8> {
        bytes[done..] + rest == bytes[done..done + count] + (bytes[done + count..] + rest)
      }

      parts.push(@read_part(bytes[done..done + count]))
      done += count
    } else {
      prove every rest: List<u8> {
        bytes[done..] + rest == [bytes[done]] + (bytes[done + 1..] + rest)
      }

      @read_header_byte(bytes[done])
      done += 1
    }
  }

  parts
}

fn Reader.read_part(edit self, bytes: [u8]) -> Part {
  require @fault is none and 0 < bytes.size <= @end - @at
  claim every rest: List<u8>, at: Int, byte: u8 {
    (old self).owes(bytes + rest, at, byte) == (result.has(at, byte) or @owes(rest, at, byte))
  }

  part = Part { offset: @at, bytes }
  @at += bytes.size
  part
}

fn Reader.read_header_byte(edit self, next: u8) {
  require @fault is none and @at == @end
  claim every rest: List<u8>, at: Int, byte: u8 {
    (old self).owes([next] + rest, at, byte) == @owes(rest, at, byte)
  }

  @header.push(next)
  offset = Int(@header.be32(0) else return)
  length = Int(@header.be32(4) else return)
  @header.clear()
  @fault = @fault_in(offset, length)
  if @fault is not none { return }

  @records += 1
  @at = offset
  @end = offset + length
}

fn Reader.fault_in(self, offset: Int, length: Int) -> Fault? {
  if @records >= max_records { return :one_too_many }
  if length == 0 { return :empty }
  if offset + length > @file_length { return :past_the_end }
  if offset < @end { return :out_of_order }
  none
}

// Fails if reading has stopped at a bad record.
pub fn Reader.check(self) {
  if @fault is some(fault) { fail fault.in_record(@records + 1) }
}

// Fails unless the pack can end here.
pub fn Reader.finish(self) {
  @check()
  if @at < @end { fail Fault.cut_short.in_record(@records) }
  if not @header.is_empty() { fail Fault.cut_short.in_record(@records + 1) }
}

// ## The claims' terms

// The pack, which may be cut off, has this byte for this offset of the file, before any bad record.
// Its first record is numbered `number`, and follows one that ended at `previous_end`.
spec fn carries(
  pack: [u8],
  file_length: Int,
  number: Int,
  previous_end: Int,
  at: Int,
  byte: u8,
) -> Bool {
  claim if result { previous_end <= at < file_length }

  if pack.size < 8 { return false }
  (offset, length) = (number_at(pack, 0), number_at(pack, 4))
  end = offset + length
  if length == 0 or end > file_length or offset < previous_end or number > 10_000 { return false }
  if offset <= at < end { return holds(pack, 8 + at - offset, byte) }
  8 + length <= pack.size and carries(pack[8 + length..], file_length, number + 1, end, at, byte)
}

spec fn number_at(bytes: [u8], at: Int) -> Int {
  require 0 <= at <= bytes.size - 4

  ((Int(bytes[at]) * 256 + bytes[at + 1]) * 256 + bytes[at + 2]) * 256 + bytes[at + 3]
}

spec fn holds(bytes: [u8], at: Int, byte: u8) -> Bool { 0 <= at < bytes.size and bytes[at] == byte }

// If `rest` is the rest of the pack, the reader has yet to return this byte for this offset.
spec fn Reader.owes(self, rest: [u8], at: Int, byte: u8) -> Bool {
  if @fault is not none { return false }
  if @at <= at < @end { return holds(rest, at - @at, byte) }
  0 <= @end - @at <= rest.size
    and carries(@header + rest[@end - @at..], @file_length, @records + 1, @end, at, byte)
}

spec fn Part.has(self, at: Int, byte: u8) -> Bool { holds(@bytes, at - @offset, byte) }

spec fn have(parts: [Part], at: Int, byte: u8) -> Bool {
  any part in parts { part.has(at, byte) }
}
