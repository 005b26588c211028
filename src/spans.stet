// Sets of addresses, which take no more room or time for a long span than for a short one.

pub data Span { first: u64, last: u64 } where first <= last

pub spec fn Span.has(self, address: u64) -> Bool { @first <= address <= @last }

pub fn Span.meets(self, other: Span) -> Bool { @first <= other.last and other.first <= @last }

pub fn Span.overlap(self, other: Span) -> Span {
  require @meets(other)

  Span { first: max(@first, other.first), last: min(@last, other.last) }
}

// They're in order, with a gap after each.
pub type Spans { pub readonly items: List<Span> }
  claim every j in 0..@items.size {
    every i in 0..j { @items[i].last + 1 < @items[j].first }
  }

pub fn Spans.new() -> Spans { Spans { items: [] } }

// Spans have to be added in the order of their first addresses, but they may overlap.
pub fn Spans.add(edit self, span: Span) {
  require @items.is_empty() or @items[@items.size - 1].first <= span.first

  if @items.last() is some(top) and (span.first <= top.last or span.first - top.last == 1) {
    @items[@items.size - 1] = Span { first: top.first, last: max(top.last, span.last) }
  } else {
    @items.push(span)
  }
}

pub fn Spans.meeting(self, span: Span) -> [Span] {
  rest = @items[@items.partition_point(item => item.last < span.first)..]
  rest[..rest.partition_point(item => item.first <= span.last)]
}

pub fn Spans.has_any(self, span: Span) -> Bool { not @meeting(span).is_empty() }

pub fn Spans.has_all(self, span: Span) -> Bool {
  @meeting(span) is [item] and item.first <= span.first and span.last <= item.last
}

// The addresses that are in at least one of some spans, and those that are in at least two.
pub data Coverage { once: Spans, twice: Spans }

pub fn Coverage.of(take spans: List<Span>) -> Coverage {
  spans.sort_by(span => span.first)
  var once = Spans.new(), twice = Spans.new()
  for span in spans {
    if once.items.last() is some(top) and top.meets(span) { twice.add(top.overlap(span)) }
    once.add(span)
  }

  Coverage { once, twice }
}
