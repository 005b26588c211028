// Why moving regions changes nothing but where they lead.
part of moves

spec fn is_large_page(mapping: Mapping, first: Int, target: Int, permissions: Permissions) -> Bool {
  mapping.first == first
    and mapping.last == first + region_bytes - 1
    and mapping.target == target
    and mapping.page is :large
    and mapping.permissions == permissions
}

spec fn are_pages_for(
  chosen: [Movable],
  guest_physical: u64,
  host_physical: u64,
  guest: Layer,
  host: Layer,
) -> Bool {
  guest.mappings.size == chosen.size
    and host.mappings.size == chosen.size
    and every n, region in chosen {
      is_large_page(
        guest.mappings[n],
        region.start,
        guest_physical + n * region_bytes,
        region.guest,
      )
        and is_large_page(
          host.mappings[n],
          guest_physical + n * region_bytes,
          host_physical + n * region_bytes,
          region.host,
        )
    }
}

// Cutting the layer at the span's ends leaves whole pages.
spec fn can_cut(side: Side, layer: Layer, span: Span) -> Bool {
  span.first % region_bytes == 0
    and span.last % region_bytes == region_bytes - 1
    and every mapping in layer.mappings {
      suits(side, mapping)
        and (mapping.page is not :huge
          or not mapping.sources().meets(span)
          or span.first <= mapping.first and mapping.last <= span.last)
    }
}

spec fn can_overlay(side: Side, layer: Layer, pages: Layer) -> Bool {
  (every mapping in layer.mappings { suits(side, mapping) }) and every page in pages.mappings {
    suits(side, page) and page.page is :large and every mapping in layer.mappings {
      mapping.page is not :huge or not mapping.sources().meets(page.sources())
    }
  }
}

spec fn is_overlay(changed: Layer, layer: Layer, pages: Layer) -> Bool {
  (every address: u64 {
    changed.lead(address) == (pages.lead(address) else layer.lead(address))
  })
    and (every page in pages.mappings { changed.mappings.has(page) })
    and every side: Side {
      if can_overlay(side, layer, pages) {
        every mapping in changed.mappings { suits(side, mapping) }
      }
    }
}

// An address of a moved region keeps both layers' permissions, and shares no memory either before
// or after.
spec fn are_fresh(file: MappingFile, guest_pages: Layer, host_pages: Layer) -> Bool {
  (every address: u64 {
    if file.guest.lead(address) is some(middle) { host_pages.lead(middle.address) is none }
  })
    and every address: u64 {
      if guest_pages.lead(address) is some(middle) {
        host_pages.lead(middle.address) is some(end)
          and file.guest.lead(address) is some(old_middle)
          and file.host.lead(old_middle.address) is some(old_end)
          and middle.permissions == old_middle.permissions
          and end.permissions == old_end.permissions
          and every other: u64 {
            not share_memory(file.guest, file.host, address, other)
              and not share_memory(guest_pages, host_pages, address, other)
              and file.host.lead(other)?.address != end.address
          }
      }
    }
}

proof fn pages_are_fresh(
  file: MappingFile,
  chosen: [Movable],
  guest_physical: u64,
  host_physical: u64,
  guest_pages: Layer,
  host_pages: Layer,
) {
  require every region in chosen { region.is_true_of(file.guest, file.host) }
  require are_pages_for(chosen, guest_physical, host_physical, guest_pages, host_pages)
  require guest_physical % region_bytes == 0
    and guest_physical + chosen.size * region_bytes <= Space.guest_physical.end
  require host_physical % region_bytes == 0
  require every mapping in file.guest.mappings { mapping.targets().last < guest_physical }
  require every mapping in file.host.mappings {
    mapping.last < guest_physical and mapping.targets().last < host_physical
  }

  claim are_fresh(file, guest_pages, host_pages)
  claim can_overlay(:guest, file.guest, guest_pages) and can_overlay(:host, file.host, host_pages)

  // The guest mapped each region before, so its addresses are canonical.
  prove every region in chosen { paging.is_canonical(region.start) } by {
    prove region.has(region.start) and file.guest.lead(region.start) is not none
  }
}

proof fn nothing_else_changes(
  file: MappingFile,
  guest_pages: Layer,
  host_pages: Layer,
  guest: Layer,
  host: Layer,
) {
  require are_fresh(file, guest_pages, host_pages)
  require is_overlay(guest, file.guest, guest_pages) and is_overlay(host, file.host, host_pages)
  claim every access: Access {
    are_alike(translate(guest, host, access), translate(file.guest, file.host, access))
  }

  claim every address: u64 {
    every other: u64 {
      share_memory(guest, host, address, other)
        == share_memory(file.guest, file.host, address, other)
    }
  }
}
