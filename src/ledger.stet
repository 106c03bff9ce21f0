// Accounts for every byte of a file that's being rebuilt: it's reused, uploaded or still missing.
import server/store

pub const max_file_bytes = 64 << 20

// A file's length, or a position in a file.
pub type Offset = Int where 0 <= it <= max_file_bytes

// The bytes from `start` up to `end`, which isn't included.
pub data Span { start: Offset, end: Offset } where start < end

pub fn Span.size(self) -> Offset { @end - @start }

pub spec fn covers(spans: [Span], at: Int) -> Bool {
  any span in spans { span.start <= at < span.end }
}

pub spec fn total(spans: [Span]) -> Int { spans.sum(span => span.end - span.start) }

pub type Ledger {
  pub readonly length: Offset,
  pub readonly missing: List<Span>,
  pub readonly reused: List<Span>,
  pub readonly uploaded_bytes: Size,
}
  claim @reused.sum(span => span.end - span.start)
      + @uploaded_bytes
      + @missing.sum(span => span.end - span.start)
    == @length

pub Ledger is store.Row

// `reused` is what was found in stored files, in order. All the rest is missing.
pub fn Ledger.new(length: Offset, reused: [Span]) -> Ledger {
  require every i in 1..reused.size { reused[i - 1].end <= reused[i].start }
  require every span in reused { span.end <= length }
  claim result.length == length and result.reused == reused and result.uploaded_bytes == 0
  claim every at: Int {
    covers(result.missing, at) == (0 <= at < length and not covers(reused, at))
  }

  var missing = List<Span>(), done: Offset = 0
  for index, span in reused {
    invariant done == if index == 0 { 0 } else { reused[index - 1].end }
    invariant total(missing) + total(reused[..index]) == done
    invariant every at: Int {
      if covers(reused[..index], at) { at < done }
    }

    invariant every at: Int {
      covers(missing, at) == (0 <= at < done and not covers(reused[..index], at))
    }

    if done < span.start { missing.push(Span { start: done, end: span.start }) }
    done = span.end
  }

  if done < length { missing.push(Span { start: done, end: length }) }
  Ledger { length, missing, reused, uploaded_bytes: 0 }
}

pub fn Ledger.reused_bytes(self) -> Int { @reused.sum(span => span.size()) }

pub fn Ledger.missing_bytes(self) -> Int { @missing.sum(span => span.size()) }

pub fn Ledger.is_complete(self) -> Bool {
  claim result == (total(@reused) + @uploaded_bytes == @length)

  @missing.is_empty()
}

// Records an upload, and returns the parts of it that were missing. Only those are to be stored, so
// sending bytes twice is harmless.
pub fn Ledger.accept(edit self, sent: Span) -> List<Span> {
  claim every at: Int {
    covers(@missing, at) == (covers(old @missing, at) and not (sent.start <= at < sent.end))
  }

  claim every at: Int {
    covers(result, at) == (covers(old @missing, at) and sent.start <= at < sent.end)
  }

  claim @uploaded_bytes == old @uploaded_bytes + total(result)
  claim @reused == old @reused and @length == old @length

  var still_missing = List<Span>(), accepted = List<Span>()
  for index, gap in @missing {
    invariant total(still_missing) + total(accepted) == total(@missing[..index])

    (start, end) = (max(gap.start, sent.start), min(gap.end, sent.end))
    if start >= end {
      still_missing.push(gap)
      continue
    }

    if gap.start < start { still_missing.push(Span { start: gap.start, end: start }) }
    accepted.push(Span { start, end })
    if end < gap.end { still_missing.push(Span { start: end, end: gap.end }) }
  }

  @missing = still_missing
  @uploaded_bytes += accepted.sum(span => span.size())
  accepted
}

// Gives up on the reused bytes of a complete file, which become the missing ones.
pub fn Ledger.request_reused_afresh(edit self) {
  require @is_complete()
  claim @missing == old @reused and @reused.is_empty()
  claim @uploaded_bytes == old @uploaded_bytes and @length == old @length

  @missing = replace(edit @reused, [])
}
