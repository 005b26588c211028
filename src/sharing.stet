// Finds the memory that two guest-virtual addresses lead to. Either layer can be the cause.
//
// It never follows each guest line through each host line, as a million lines can make 10^11 pairs.
import ./mappings { Layer, Mapping, share_memory }
import ./spans { Coverage, Span, Spans }

pub spec fn are_all_in(found: Spans, guest: Layer, host: Layer) -> Bool {
  every address: u64 {
    every other: u64 {
      if share_memory(guest, host, address, other) {
        guest.lead(address) is some(lead) and found.has(lead.address)
      }
    }
  }
}

// A guest-virtual address that both layers map is shared just if it leads to one of these
// guest-physical addresses.
pub fn find(guest: Layer, host: Layer) -> Spans {
  claim are_all_in(result, guest, host)

  by_guest = targets_of(guest.mappings)
  used = parts_within(host, by_guest.once)
  by_host = targets_of(used)
  aliases = sources_of(used, by_host.twice)
  found = by_guest.twice.with_all(aliases)
  prove every address: u64 {
    every other: u64 {
      if share_memory(guest, host, address, other) {
        guest.lead(address) is some(lead) and found.has(lead.address)
      }
    }
  } by {
    // The two meet either in guest-physical memory, or through two parts of the host's lines.
    if guest.lead(address) is some(middle) and guest.lead(other) is some(other_middle) {
      prove by_guest.once.has(middle.address) and by_guest.once.has(other_middle.address)
      if middle.address == other_middle.address {
        prove by_guest.twice.has(middle.address)
      } else if host.lead(middle.address) is some(end) {
        prove any part in used {
          part.covers(middle.address) and part.apply(middle.address) == end.address
        }

        prove any part in used {
          part.covers(other_middle.address) and part.apply(other_middle.address) == end.address
        }

        prove by_host.twice.has(end.address)
        prove any span in aliases { span.has(middle.address) }
      }
    }
  }

  found
}

// The host-physical memory that these of the guest's mappings lead to.
pub fn memory_of(guest: [Mapping], host: Layer) -> Spans {
  targets_of(parts_within(host, targets_of(guest).once)).once
}

fn targets_of(mappings: [Mapping]) -> Coverage {
  claim every mapping in mappings {
    every address: u64 {
      if mapping.targets().has(address) { result.once.has(address) }
    }
  }

  claim every mapping in mappings {
    every other in mappings {
      every address: u64 {
        if mapping != other and mapping.targets().has(address) and other.targets().has(address) {
          result.twice.has(address)
        }
      }
    }
  }

  Coverage.of(mappings.map(mapping => mapping.targets()))
}

fn parts_within(layer: Layer, sources: Spans) -> List<Mapping> {
  claim every mapping in layer.mappings {
    every address: u64 {
      if mapping.covers(address) and sources.has(address) {
        any part in result {
          part.covers(address) and part.apply(address) == mapping.apply(address)
        }
      }
    }
  }

  var parts = List<Mapping>()
  for mapping in layer.mappings {
    for span in sources.meeting(mapping.sources()) { parts.push(mapping.within(span)) }
  }

  parts
}

// The addresses that these mappings lead to any of the targets.
fn sources_of(mappings: [Mapping], targets: Spans) -> List<Span> {
  claim every mapping in mappings {
    every address: u64 {
      if mapping.covers(address) and targets.has(mapping.apply(address)) {
        any span in result { span.has(address) }
      }
    }
  }

  var sources = List<Span>()
  for mapping in mappings {
    for span in targets.meeting(mapping.targets()) {
      Span { first, last } = span.overlap(mapping.targets())
      sources.push(Span {
        first: mapping.first + (first - mapping.target),
        last: mapping.first + (last - mapping.target),
      })
    }
  }

  sources
}
