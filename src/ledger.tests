fn spans(bounds: [(Int, Int)]) -> List<Span> { bounds.map(((start, end)) => Span { start, end }) }

test "what isn't reused is missing" {
  expect Ledger(10, spans([(2, 4), (4, 5), (7, 9)])).missing == spans([(0, 2), (5, 7), (9, 10)])
  expect Ledger(10, spans([(0, 10)])).is_complete()
  expect Ledger(0, []).is_complete()
}

test "an upload counts only where it fills a gap" {
  var ledger = Ledger(10, spans([(4, 6)]))
  expect ledger.accept(Span { start: 1, end: 8 }) == spans([(1, 4), (6, 8)])
  expect ledger.accept(Span { start: 1, end: 8 }).is_empty()
  expect ledger.missing == spans([(0, 1), (8, 10)])
  expect (ledger.reused_bytes(), ledger.uploaded_bytes, ledger.missing_bytes()) == (2, 5, 3)
}

test "a later find counts only where it fills a gap, and joins the reused ranges beside it" {
  var ledger = Ledger(12, spans([(4, 6)]))
  _ = ledger.accept(Span { start: 1, end: 2 })
  found = spans([(0, 8), (9, 10)])
  expect ledger.reuse(found) == spans([(0, 1), (2, 4), (6, 8), (9, 10)])
  expect ledger.reuse(found).is_empty()
  expect ledger.reused == spans([(0, 1), (2, 8), (9, 10)])
  expect ledger.missing == spans([(8, 9), (10, 12)]) and ledger.uploaded_bytes == 1
}

test "ranges may touch, but not overlap, be out of order or run past the end" {
  expect is_well_laid_out(spans([(0, 2), (2, 3), (8, 10)]), spans([(3, 8)]), 10)
  (first, second) = each(
    (spans([(0, 3), (2, 4)]), spans([])),
    (spans([(5, 6), (0, 1)]), spans([(2, 3)])),
    (spans([(0, 2), (6, 8)]), spans([(2, 7)])),
    (spans([(9, 11)]), spans([(0, 1)])),
  )
  expect not is_well_laid_out(first, second, 10) and not is_well_laid_out(second, first, 10)
}

type Position = Int where 0 <= it <= 12
type Byte = missing | reused | uploaded

// Lists each position once for each span that it's in, so spans that overlap or are out of order
// show.
fn positions(listed: [Span]) -> List<Int> {
  listed.flat_map(span => List.filled_by(span.size(), i => span.start + i))
}

fn positions_of(model: [Byte], kind: Byte) -> List<Int> {
  List.filled_by(model.size, at => at).filter(at => model[at] == kind)
}

test "a ledger agrees with a note on each byte" (
  found: [Bool; 12],
  uploads: List<(Position, Position)>,
) {
  var model = found.map(is_found => if is_found { Byte.reused } else { Byte.missing })
  var ledger = Ledger(12, positions_of(model, :reused).map(at => Span { start: at, end: at + 1 }))
  for (a, b) in uploads {
    if a == b { continue }
    sent = Span { start: min(a, b), end: max(a, b) }
    wanted = positions_of(model, :missing).filter(at => sent.start <= at < sent.end)
    expect positions(ledger.accept(sent)) == wanted
    for at in wanted { model[at] = :uploaded }

    if ledger.is_complete() {
      ledger.request_reused_afresh()
      for edit byte in model {
        if byte is :reused { byte = :missing }
      }
    }

    expect positions(ledger.missing) == positions_of(model, :missing)
    expect positions(ledger.reused) == positions_of(model, :reused)
    expect ledger.uploaded_bytes == positions_of(model, :uploaded).size
  }
}

fn runs_of(model: [Byte], kind: Byte) -> List<Span> {
  var runs = List<Span>(), start = 0
  for run in model.chunks_by(it => it) {
    if run[0] == kind { runs.push(Span { start, end: start + run.size }) }
    start += run.size
  }

  runs
}

test "a later find agrees with a note on each byte" (model: [Byte; 12], is_found: [Bool; 12]) {
  var ledger = Ledger(12, runs_of(model, :reused))
  for sent in runs_of(model, :uploaded) { _ = ledger.accept(sent) }

  found = is_found.map(it => if it { Byte.reused } else { Byte.missing })
  filled = ledger.reuse(runs_of(found, :reused))
  expect positions(filled) == positions_of(model, :missing).filter(at => is_found[at])

  expected = List.filled_by(12, at => if model[at] is :missing { found[at] } else { model[at] })
  expect ledger.missing == runs_of(expected, :missing)
  expect ledger.reused == runs_of(expected, :reused)
  expect ledger.uploaded_bytes == positions_of(model, :uploaded).size
}
