// Reads a pack's records as its bytes arrive. A record is an offset and a length, of 4 bytes each,
// and then that many of the file's bytes.
import error
import ./ledger { Offset }

pub const header_bytes = 8
pub const max_records = 10_000

// What has arrived at once of a record's bytes, and where they start in the file.
pub data Part { offset: Offset, bytes: List<u8> }

table Fault    | words: Literal {
  one_too_many | "is one more than a pack can have"
  empty        | "has a length of zero"
  past_the_end | "runs past the file's end"
  out_of_order | "starts before the previous record's end"
  cut_short    | "is cut short, since the body ends inside it"
}

fn Fault.in_record(self, number: Int) -> error.Error {
  error.bad_request("record {number} {@words}", code: "bad_pack")
}

pub type Reader {
  file_length: Offset,
  // How many good headers have been read.
  records: Size = 0,
  // The latest record still lacks the file's bytes from `at` up to `end`.
  at: Offset = 0,
  end: Offset = 0,
  // What has arrived of the next header.
  header: List<u8> = [],
  fault: Fault? = none,
}

pub fn Reader.new(file_length: Offset) -> Reader { Reader { file_length } }

// Returns the file's bytes among the pack's next ones, as far as the first bad record.
pub fn Reader.read(edit self, bytes: [u8]) -> List<Part> {
  var parts = List<Part>(), done: Size = 0
  while done < bytes.size and @fault is none {
    if @at < @end {
      count = min(@end - @at, bytes.size - done)
      parts.push(Part { offset: @at, bytes: bytes[done..done + count] })
      @at += count
      done += count
    } else {
      @read_header_byte(bytes[done])
      done += 1
    }
  }

  parts
}

fn Reader.read_header_byte(edit self, byte: u8) {
  @header.push(byte)
  offset = Int(@header.be32(0) else return)
  length = Int(@header.be32(4) else return)
  @fault = @fault_in(offset, length)
  if @fault is not none { return }

  @header.clear()
  @records += 1
  @at = offset
  @end = offset + length
}

fn Reader.fault_in(self, offset: Int, length: Int) -> Fault? {
  if @records >= max_records { return :one_too_many }
  if length == 0 { return :empty }
  if offset + length > @file_length { return :past_the_end }
  if offset < @end { return :out_of_order }
  none
}

// Fails if reading has stopped at a bad record.
pub fn Reader.check(self) {
  if @fault is some(fault) { fail fault.in_record(@records + 1) }
}

// Fails unless the pack can end here.
pub fn Reader.finish(self) {
  @check()
  if @at < @end { fail Fault.cut_short.in_record(@records) }
  if not @header.is_empty() { fail Fault.cut_short.in_record(@records + 1) }
}
