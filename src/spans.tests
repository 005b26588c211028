// Few enough that the spans often overlap or touch.
type Offset = u64 where it < 16

fn span_of(base: u64, ends: (Offset, Offset)) -> Span {
  Span { first: base + min(ends.0, ends.1), last: base + max(ends.0, ends.1) }
}

test "a coverage says what counting each address does, at both ends of the address space" (
  ends: List<(Offset, Offset)>,
  asked: (Offset, Offset),
  is_high: Bool,
) {
  base = if is_high { u64.max_value() - 15 } else { 0 }
  (spans, span) = (ends.map(pair => span_of(base, pair)), span_of(base, asked))
  counts = List.filled_by(
    Int(span.last - span.first) + 1,
    n => spans.count(other => other.first <= span.first + u64(n) <= other.last),
  )

  coverage = Coverage.of(spans)
  for (found, least) in [(coverage.once, 1), (coverage.twice, 2)] {
    expect found.has_any(span) == counts.any(count => count >= least)
    expect found.has_all(span) == counts.all(count => count >= least)
  }
}

test "spans that only touch are joined, and share nothing" {
  coverage = Coverage.of([Span { first: 4, last: 7 }, Span { first: 0, last: 3 }])
  expect coverage.once.items == [Span { first: 0, last: 7 }] and coverage.twice.items.is_empty()
}
