// Sets of addresses, which take no more room or time for a long span than for a short one.

pub data Span { first: u64, last: u64 } where first <= last

pub spec fn Span.has(self, address: u64) -> Bool { @first <= address <= @last }

pub fn Span.meets(self, other: Span) -> Bool { @first <= other.last and other.first <= @last }

pub fn Span.overlap(self, other: Span) -> Span {
  require @meets(other)

  Span { first: max(@first, other.first), last: min(@last, other.last) }
}

// They're in order, with a gap after each.
pub type Spans { pub readonly items: List<Span> }
  claim every j in 0..@items.size {
    every i in 0..j { @items[i].last + 1 < @items[j].first }
  }

pub spec fn Spans.has(self, address: u64) -> Bool {
  any item in @items { item.has(address) }
}

pub fn Spans.new() -> Spans { Spans { items: [] } }

// Spans have to be added in the order of their first addresses, but they may overlap.
pub fn Spans.add(edit self, span: Span) {
  require @items.is_empty() or @items[@items.size - 1].first <= span.first
  claim every address: u64 {
    @has(address) == ((old self).has(address) or span.has(address))
  }

  claim @items.last() is some(top) and top.first <= span.first

  if @items.last() is some(top) and (span.first <= top.last or span.first - top.last == 1) {
    @items[@items.size - 1] = Span { first: top.first, last: max(top.last, span.last) }
  } else {
    @items.push(span)
  }
}

// These may come in any order.
pub fn Spans.with_all(self, more: [Span]) -> Spans {
  claim every address: u64 {
    result.has(address) == (@has(address) or any span in more { span.has(address) })
  }

  Coverage.of(@items + more).once
}

pub fn Spans.meeting(self, span: Span) -> [Span] {
  claim every item in result { item.meets(span) and @items.has(item) }
  claim every item in @items {
    if item.meets(span) { result.has(item) }
  }

  rest = @items[@items.partition_point(item => item.last < span.first)..]
  rest[..rest.partition_point(item => item.first <= span.last)]
}

pub fn Spans.has_any(self, span: Span) -> Bool {
  claim every address: u64 {
    if span.has(address) and @has(address) { result }
  }

  not @meeting(span).is_empty()
}

pub fn Spans.has_all(self, span: Span) -> Bool {
  claim every address: u64 {
    if result and span.has(address) { @has(address) }
  }

  @meeting(span) is [item] and item.first <= span.first and span.last <= item.last
}

// The addresses that are in at least one of some spans, and those that are in at least two.
pub data Coverage { once: Spans, twice: Spans }

spec fn times_covered(spans: [Span], address: u64) -> Int { spans.count(span => span.has(address)) }

pub fn Coverage.of(take spans: List<Span>) -> Coverage {
  claim every address: u64 {
    result.once.has(address) == (times_covered(old spans, address) >= 1)
      and result.twice.has(address) == (times_covered(old spans, address) >= 2)
  }

  spans.sort_by(span => span.first)
  var once = Spans.new(), twice = Spans.new()
  for at, span in spans {
    invariant every address: u64 {
      once.has(address) == (times_covered(spans[..at], address) >= 1)
        and twice.has(address) == (times_covered(spans[..at], address) >= 2)
    }

    if once.items.last() is some(top) and top.meets(span) { twice.add(top.overlap(span)) }
    once.add(span)
  }

  Coverage { once, twice }
}
