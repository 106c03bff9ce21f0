// Accounts for every byte of a file that's being rebuilt: it's reused, uploaded or still missing.
import server/store

pub const max_file_bytes = 64 << 20

// A file's length, or a position in a file.
pub type Offset = Int where 0 <= it <= max_file_bytes

// The bytes from `start` up to `end`, which isn't included.
pub data Span { start: Offset, end: Offset } where start < end

pub fn Span.size(self) -> Offset { @end - @start }

pub spec fn covers(spans: [Span], at: Int) -> Bool {
  any span in spans { span.start <= at < span.end }
}

pub spec fn total(spans: [Span]) -> Int { spans.sum(span => span.end - span.start) }

// Each span ends before any later one starts, and none runs past `length`.
pub spec fn in_order(spans: [Span], length: Int) -> Bool {
  every j in 0..spans.size {
    spans[j].end <= length and every i in 0..j { spans[i].end <= spans[j].start }
  }
}

spec fn apart(first: [Span], second: [Span]) -> Bool {
  every a in first {
    every b in second { a.end <= b.start or b.end <= a.start }
  }
}

// The code asks whether a list of spans is empty, where claims ask which bytes it covers. To get
// from one to the other, the prover has to be shown a byte to try.
pub proof fn empty_if_no_byte_is_covered(spans: [Span]) {
  claim spans.is_empty() or covers(spans, spans[0].start)
}

// Two spans that overlap both cover the later one's start.
proof fn apart_if_no_byte_is_shared(first: [Span], second: [Span]) {
  require every at: Int { not (covers(first, at) and covers(second, at)) }
  claim apart(first, second)

  cover_their_ends(first)
  cover_their_ends(second)
}

proof fn cover_their_ends(spans: [Span]) {
  claim every span in spans { covers(spans, span.start) and covers(spans, span.end - 1) }
}

// Adds a span at the end, as part of the last one if they touch.
pub fn join(edit spans: List<Span>, span: Span) {
  proved require in_order(spans, span.start)
  claim in_order(spans, span.end) and total(spans) == total(old spans) + span.size()
  claim every at: Int {
    covers(spans, at) == (covers(old spans, at) or span.start <= at < span.end)
  }

  if spans.last()?.end == span.start {
    spans[spans.size - 1].end = span.end
  } else {
    spans.push(span)
  }
}

// Returns the spans of both lists in order, with those that touch joined.
fn merge(first: [Span], second: [Span]) -> List<Span> {
  proved require in_order(first, max_file_bytes) and in_order(second, max_file_bytes)
  proved require apart(first, second)
  claim in_order(result, max_file_bytes) and total(result) == total(first) + total(second)
  claim every at: Int {
    covers(result, at) == (covers(first, at) or covers(second, at))
  }

  var merged = List<Span>(), i: Size = 0, j: Size = 0
  while i < first.size or j < second.size {
    invariant i <= first.size and j <= second.size and in_order(merged, max_file_bytes)
    invariant total(merged) == total(first[..i]) + total(second[..j])
    invariant every at: Int {
      covers(merged, at) == (covers(first[..i], at) or covers(second[..j], at))
    }

    if j == second.size or (i < first.size and first[i].start < second[j].start) {
      join(edit merged, first[i])
      i += 1
    } else {
      join(edit merged, second[j])
      j += 1
    }
  }

  merged
}

// Returns the parts of the gaps that are inside `found`, and those that are outside it. Both lists
// can be long, so this takes a single pass.
fn divide(gaps: [Span], found: [Span]) -> (List<Span>, List<Span>) {
  proved require in_order(gaps, max_file_bytes) and in_order(found, max_file_bytes)
  claim is_divided(gaps, found, result.0, result.1, max_file_bytes)
  claim total(result.0) + total(result.1) == total(gaps)

  var inside = List<Span>(), outside = List<Span>(), next: Size = 0
  for index, gap in gaps {
    invariant total(inside) + total(outside) == total(gaps[..index])

    var start = gap.start
    while start < gap.end {
      invariant is_divided(gaps, found, inside, outside, start)
      invariant total(inside) + total(outside) == total(gaps[..index]) + start - gap.start
      invariant next <= found.size and in_order(found[..next], start)

      if next < found.size and found[next].end <= start {
        next += 1
      } else if next < found.size and found[next].start <= start {
        end = min(found[next].end, gap.end)
        inside.push(Span { start, end })
        start = end
      } else {
        end = if next < found.size { min(found[next].start, gap.end) } else { gap.end }
        outside.push(Span { start, end })
        start = end
      }
    }
  }

  (inside, outside)
}

spec fn is_divided(gaps: [Span], found: [Span], inside: [Span], outside: [Span], end: Int) -> Bool {
  in_order(inside, end) and in_order(outside, end) and every at: Int {
    covers(inside, at) == (at < end and covers(gaps, at) and covers(found, at))
      and covers(outside, at) == (at < end and covers(gaps, at) and not covers(found, at))
  }
}

pub type Ledger {
  pub readonly length: Offset,
  pub readonly missing: List<Span>,
  pub readonly reused: List<Span>,
  pub readonly uploaded_bytes: Size,
}
  claim @reused.sum(span => span.end - span.start)
      + @uploaded_bytes
      + @missing.sum(span => span.end - span.start)
    == @length
  claim is_well_laid_out(@missing, @reused, @length)
  // No byte is both missing and reused, and none lies outside the file.
  claim every at: Int { not (covers(@missing, at) and covers(@reused, at)) }
  claim every at: Int {
    if covers(@missing, at) or covers(@reused, at) { 0 <= at < @length }
  }

pub Ledger is store.Row

// The store tests a ledger's claims whenever it saves or loads one, so this takes a single pass.
fn is_well_laid_out(missing: [Span], reused: [Span], length: Offset) -> Bool {
  claim result
    == (in_order(missing, length) and in_order(reused, length) and apart(missing, reused))
  claim never panics
  claim terminates

  var gaps: Size = 0, copies: Size = 0, done: Offset = 0
  while gaps < missing.size or copies < reused.size {
    decreases missing.size + reused.size - gaps - copies
    invariant in_order(missing[..gaps], done) and in_order(reused[..copies], done)
    invariant apart(missing[..gaps], reused[..copies])

    is_gap =
      copies == reused.size or (gaps < missing.size and missing[gaps].start < reused[copies].start)
    next = if is_gap { missing[gaps] } else { reused[copies] }
    if next.start < done or next.end > length { return false }
    done = next.end
    if is_gap { gaps += 1 } else { copies += 1 }
  }

  true
}

// `reused` is what was found in stored files, in order. All the rest is missing.
pub fn Ledger.new(length: Offset, reused: [Span]) -> Ledger {
  require every i in 1..reused.size { reused[i - 1].end <= reused[i].start }
  require every span in reused { span.end <= length }
  claim result.length == length and result.reused == reused and result.uploaded_bytes == 0
  claim every at: Int {
    covers(result.missing, at) == (0 <= at < length and not covers(reused, at))
  }

  var missing = List<Span>(), done: Offset = 0
  for index, span in reused {
    invariant done == if index == 0 { 0 } else { reused[index - 1].end }
    invariant total(missing) + total(reused[..index]) == done
    invariant done <= length and in_order(missing, done) and in_order(reused[..index], done)

    invariant every at: Int {
      covers(missing, at) == (0 <= at < done and not covers(reused[..index], at))
    }

    if done < span.start { missing.push(Span { start: done, end: span.start }) }
    done = span.end
  }

  if done < length { missing.push(Span { start: done, end: length }) }
  Ledger { length, missing, reused, uploaded_bytes: 0 }
}

pub spec fn Ledger.is_uploaded(self, at: Int) -> Bool {
  0 <= at < @length and not covers(@missing, at) and not covers(@reused, at)
}

pub fn Ledger.reused_bytes(self) -> Int { @reused.sum(span => span.size()) }

pub fn Ledger.missing_bytes(self) -> Int { @missing.sum(span => span.size()) }

pub fn Ledger.is_complete(self) -> Bool {
  claim result == (total(@reused) + @uploaded_bytes == @length)

  @missing.is_empty()
}

// Records an upload, and returns the parts of it that were missing. Only those are to be stored, so
// sending bytes twice is harmless.
pub fn Ledger.accept(edit self, sent: Span) -> List<Span> {
  claim every at: Int {
    covers(@missing, at) == (covers(old @missing, at) and not (sent.start <= at < sent.end))
  }

  claim every at: Int {
    covers(result, at) == (covers(old @missing, at) and sent.start <= at < sent.end)
  }

  claim in_order(result, @length)
  claim @uploaded_bytes == old @uploaded_bytes + total(result)
  claim @reused == old @reused and @length == old @length

  var still_missing = List<Span>(), accepted = List<Span>()
  for index, gap in @missing {
    invariant total(still_missing) + total(accepted) == total(@missing[..index])

    spec done = if index == 0 { 0 } else { @missing[index - 1].end }

    invariant in_order(still_missing, done) and in_order(accepted, done)

    (start, end) = (max(gap.start, sent.start), min(gap.end, sent.end))
    if start >= end {
      still_missing.push(gap)
      continue
    }

    if gap.start < start { still_missing.push(Span { start: gap.start, end: start }) }
    accepted.push(Span { start, end })
    if end < gap.end { still_missing.push(Span { start: end, end: gap.end }) }
  }

  @missing = still_missing
  @uploaded_bytes += accepted.sum(span => span.size())
  accepted
}

// Records what a later search found, and returns the parts of it that were missing. Only those are
// to be stored.
pub fn Ledger.reuse(edit self, found: [Span]) -> List<Span> {
  proved require in_order(found, max_file_bytes)
  claim in_order(result, @length)
  claim @uploaded_bytes == old @uploaded_bytes and @length == old @length
  claim every at: Int {
    covers(result, at) == (covers(old @missing, at) and covers(found, at))
  }

  claim has_reused(old self, self, found)

  (filled, still_missing) = divide(@missing, found)
  proof apart_if_no_byte_is_shared(@reused, filled)
  proof cover_their_ends(filled)
  @reused = merge(@reused, filled)
  @missing = still_missing
  proof cover_their_ends(@missing)
  proof cover_their_ends(@reused)
  filled
}

// The missing bytes that were found are now reused ones, and every other byte is what it was.
pub spec fn has_reused(was: Ledger, now: Ledger, found: [Span]) -> Bool {
  every at: Int {
    covers(now.missing, at) == (covers(was.missing, at) and not covers(found, at))
      and covers(now.reused, at)
        == (covers(was.reused, at) or (covers(was.missing, at) and covers(found, at)))
  }
}

// Gives up on the reused bytes of a complete file, which become the missing ones.
pub fn Ledger.request_reused_afresh(edit self) {
  require @is_complete()
  claim @missing == old @reused and @reused.is_empty()
  claim @uploaded_bytes == old @uploaded_bytes and @length == old @length

  @missing = replace(edit @reused, [])
}
