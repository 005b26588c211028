// Finds the memory that two guest-virtual addresses lead to. Either layer can be the cause.
//
// It never follows each guest line through each host line, as a million lines can make 10^11 pairs.
import ./mappings { Layer, Mapping }
import ./spans { Coverage, Span, Spans }

// A guest-virtual address that both layers map is shared just if it leads to one of these
// guest-physical addresses.
pub fn find(guest: Layer, host: Layer) -> Spans {
  by_guest = Coverage.of(guest.mappings.map(mapping => mapping.targets()))
  used = parts_within(host, by_guest.once)
  by_host = Coverage.of(used.map(mapping => mapping.targets()))
  Coverage.of(by_guest.twice.items + sources_of(used, by_host.twice)).once
}

fn parts_within(layer: Layer, sources: Spans) -> List<Mapping> {
  var parts = List<Mapping>()
  for mapping in layer.mappings {
    for span in sources.meeting(mapping.sources()) { parts.push(mapping.within(span)) }
  }

  parts
}

// The addresses that these mappings lead to any of the targets.
fn sources_of(mappings: [Mapping], targets: Spans) -> List<Span> {
  var sources = List<Span>()
  for mapping in mappings {
    for span in targets.meeting(mapping.targets()) {
      Span { first, last } = span.overlap(mapping.targets())
      sources.push(Span {
        first: mapping.first + (first - mapping.target),
        last: mapping.first + (last - mapping.target),
      })
    }
  }

  sources
}
