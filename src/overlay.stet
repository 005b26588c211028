// Lays 2M pages over a layer, cutting its mappings around them.
import ./mapping_file { Side, suits }
import ./mappings { Layer }
import ./regions { region_bytes }
import ./spans { Span }

// The pages are 2M ones, and none would split a 1G page of the layer.
pub spec fn can_overlay(side: Side, layer: Layer, pages: Layer) -> Bool {
  (every mapping in layer.mappings { suits(side, mapping) }) and every page in pages.mappings {
    suits(side, page) and page.page is :large and every mapping in layer.mappings {
      mapping.page is not :huge or not mapping.sources().meets(page.sources())
    }
  }
}

pub spec fn is_overlay(changed: Layer, layer: Layer, pages: Layer) -> Bool {
  (every address: u64 {
    changed.lead(address) == (pages.lead(address) else layer.lead(address))
  })
    and (every page in pages.mappings { changed.mappings.has(page) })
    and every side: Side {
      if can_overlay(side, layer, pages) {
        every mapping in changed.mappings { suits(side, mapping) }
      }
    }
}

pub proof fn appending_overlays(changed: Layer, layer: Layer, pages: Layer) {
  require changed.mappings == layer.mappings + pages.mappings
  claim is_overlay(changed, layer, pages)
}

// The pages take the place of what the layer had at their addresses.
pub fn with_pages(layer: Layer, pages: Layer) -> Layer {
  claim is_overlay(result, layer, pages)

  var changed = Layer.new(), next: u64 = 0
  for at, page in pages.mappings {
    invariant next == if at == 0 { 0 } else { pages.mappings[at - 1].last + 1 }
    invariant changed.ends_below(next)
    invariant every address: u64 {
      if address < next {
        changed.lead(address) == (pages.lead(address) else layer.lead(address))
      }
    }

    invariant every done in 0..at { changed.mappings.has(pages.mappings[done]) }
    invariant every side: Side {
      if can_overlay(side, layer, pages) {
        every mapping in changed.mappings { suits(side, mapping) }
      }
    }

    if next < page.first {
      copy_part(layer, Span { first: next, last: page.first - 1 }, edit changed)
    }

    changed.push(page)
    next = page.last.checked_add(1) else return changed
  }

  copy_part(layer, Span { first: next, last: u64.max_value() }, edit changed)
  changed
}

// Cutting the layer at the span's ends leaves whole pages.
spec fn can_cut(side: Side, layer: Layer, span: Span) -> Bool {
  span.first % region_bytes == 0
    and span.last % region_bytes == region_bytes - 1
    and every mapping in layer.mappings {
      suits(side, mapping)
        and (mapping.page is not :huge
          or not mapping.sources().meets(span)
          or span.first <= mapping.first and mapping.last <= span.last)
    }
}

fn copy_part(layer: Layer, span: Span, edit into: Layer) {
  proved require into.ends_below(span.first)
  claim (old into.mappings).is_prefix_of(into.mappings)
  claim every mapping in into.mappings { mapping.last <= span.last }
  claim every address: u64 {
    into.lead(address)
      == if span.has(address) { layer.lead(address) } else { (old into).lead(address) }
  }

  claim every side: Side {
    if can_cut(side, layer, span) and every mapping in old into.mappings { suits(side, mapping) } {
      every mapping in into.mappings { suits(side, mapping) }
    }
  }

  for mapping in layer.meeting(span) { into.push(mapping.within(span)) }

  // An address of the span is now mapped by a part of its old mapping, and by nothing else.
  prove every address: u64 {
    if span.has(address) and layer.lead(address) is not none {
      into.lead(address) == layer.lead(address)
    }
  }
}
