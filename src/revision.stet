// One declared version of a file, and the decision whether to release it.
import codec
import sha256
import server/store
import ./ledger { Ledger, Offset, Span }
import ./names { FileName }

pub type Sha256Hex = Text
  where it.size == 64 and it.bytes.all(digit => digit is '0'..='9' | 'a'..='f'),
    "must be 64 lower-case hex digits"

// What the sender says that the finished file will be.
pub data Declaration { name: FileName, length: Offset, sha256: Sha256Hex }

pub fn Declaration.matches(self, file: [u8]) -> Bool {
  // The code, the store's rules and their proofs all call this, so only this would notice a slip.
  claim result == (file.size == @length and codec.hex(sha256.sha256(file)) == @sha256)

  file.size == @length and codec.hex(sha256.sha256(file)) == @sha256
}

pub type Status = receiving | released | failed

pub type Revision {
  pub readonly declared: Declaration,
  pub readonly declared_at: Moment,
  pub readonly ledger: Ledger,
  pub readonly status: Status,
  // How many reused bytes were requested afresh after the latest mismatch.
  pub readonly requested_afresh_bytes: Int,
}
  claim @ledger.length == @declared.length
  claim @status is :receiving or @ledger.missing.is_empty()

pub Revision is store.Row

pub fn Revision.new(take declared: Declaration, reused: [Span], now: Moment) -> Revision {
  claim result.is_new() and result.declared == declared
  claim result.ledger.reused == reused and result.ledger.uploaded_bytes == 0

  ledger = Ledger(declared.length, reused)
  Revision { declared, declared_at: now, ledger, status: :receiving, requested_afresh_bytes: 0 }
}

pub spec fn Revision.is_new(self) -> Bool {
  @status is :receiving and every at: Int { not @ledger.is_uploaded(at) }
}

// A mismatch asks for all that hasn't been uploaded, so any byte that's missing after one is a byte
// that it asked for afresh.
pub fn Revision.has_mismatched(self) -> Bool { @requested_afresh_bytes > 0 }

// Records an upload, and returns the parts of it that have to be stored.
pub fn Revision.accept(edit self, sent: Span) -> List<Span> {
  claim @status == old @status and @declared == old @declared
  claim @ledger.reused == old @ledger.reused
  claim @requested_afresh_bytes == old @requested_afresh_bytes
  claim @ledger.uploaded_bytes == old @ledger.uploaded_bytes + ledger.total(result)
  claim if @status is not :receiving { self == old self and result.is_empty() }

  // The parts are just the bytes that were both sent and missing, each once.
  claim ledger.in_order(result, @declared.length)
  claim every at: Int {
    ledger.covers(result, at)
      == (ledger.covers(old @ledger.missing, at) and sent.start <= at < sent.end)
  }

  // What was sent is no longer asked for, and nothing else is added or dropped.
  claim every at: Int {
    ledger.covers(@ledger.missing, at)
      == (ledger.covers(old @ledger.missing, at) and not (sent.start <= at < sent.end))
  }

  if @status is not :receiving { return [] }
  @ledger.accept(sent)
}

// Records what a later search found, and returns the parts of it that have to be stored.
pub fn Revision.reuse(edit self, found: [Span]) -> List<Span> {
  proved require ledger.in_order(found, ledger.max_file_bytes)
  claim identical(self, Revision { ..old self, ledger: @ledger })
  claim ledger.in_order(result, @declared.length)
  claim if @has_mismatched() {
    self == old self and result.is_empty()
  } else {
    ledger.has_reused(old @ledger, @ledger, found) and every at: Int {
      ledger.covers(result, at)
        == (ledger.covers(old @ledger.missing, at) and ledger.covers(found, at))
    }
  }

  if @status is not :receiving or @has_mismatched() { return [] }
  @ledger.reuse(found)
}

pub fn Revision.is_ready_to_check(self) -> Bool {
  claim result == (@status is :receiving and @ledger.missing.is_empty())

  @status is :receiving and @ledger.is_complete()
}

// Decides what becomes of a file that has all of its bytes. Nothing else changes a status.
pub fn Revision.check(edit self, rebuilt: [u8]) {
  require @is_ready_to_check()
  claim (@status is :released)
    == (rebuilt.size == @declared.length and codec.hex(sha256.sha256(rebuilt)) == @declared.sha256)
  claim if @status is :released {
    ledger.total(@ledger.reused) + @ledger.uploaded_bytes == rebuilt.size
  }

  claim if @status is not :released {
    @ledger.missing == old @ledger.reused and @ledger.reused.is_empty()
  }

  claim @ledger.uploaded_bytes == old @ledger.uploaded_bytes and @declared == old @declared

  claim if @status is :receiving {
    @has_mismatched() and @requested_afresh_bytes == ledger.total(@ledger.missing)
  } else {
    @requested_afresh_bytes == old @requested_afresh_bytes
  }

  // It's never left waiting for nothing, and never given up while there's something to ask for.
  claim (@status is :receiving) == not @ledger.missing.is_empty()

  if @declared.matches(rebuilt) {
    @status = :released
  } else if @ledger.reused.is_empty() {
    @status = :failed
  } else {
    @requested_afresh_bytes = @ledger.reused_bytes()
    @ledger.request_reused_afresh()
  }
}
