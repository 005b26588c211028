// Why moving regions changes nothing but where they lead.
part of moves

spec fn is_large_page(mapping: Mapping, first: Int, target: Int, permissions: Permissions) -> Bool {
  mapping.first == first
    and mapping.last == first + region_bytes - 1
    and mapping.target == target
    and mapping.page is :large
    and mapping.permissions == permissions
}

spec fn is_past_guest_physical(end: u64, file: MappingFile) -> Bool {
  (every mapping in file.unmoved.guest.mappings { mapping.targets().last < end })
    and (every mapping in file.unmoved.host.mappings { mapping.last < end })
    and every move in file.moves {
      if move.target is some(target) { target + region_bytes <= end }
    }
}

// Each move has a guest page. That leads to its target, or else to a host page of its own.
spec fn are_pages_for(
  chosen: [Judged],
  guest_physical: u64,
  host_physical: u64,
  guest: Layer,
  host: Layer,
) -> Bool {
  guest.mappings.size == chosen.size
    and host.mappings.size == chosen.count(judged => judged.move.target is none)
    and (every n, page in host.mappings {
      is_large_page(
        page,
        guest_physical + n * region_bytes,
        host_physical + n * region_bytes,
        page.permissions,
      )
    })
    and (every n, judged in chosen { is_page_for(judged, guest.mappings[n], host) })
    and every n, judged in chosen {
      every lower in 0..n {
        if judged.move.target is none and chosen[lower].move.target is none {
          guest.mappings[lower].target + region_bytes <= guest.mappings[n].target
        }
      }
    }
}

spec fn is_page_for(judged: Judged, page: Mapping, host: Layer) -> Bool {
  Judged { move, region } = judged
  is_large_page(page, move.start, move.target else page.target, region.guest)
    and if move.target is none {
      any below in host.mappings {
        below.first == page.target and below.permissions == region.host
      }
    }
}

// An address of a moved region keeps the guest's permissions, and shared no memory before. It now
// has a fresh page to itself, with the host's old permissions, or is at a target that the host
// treats alike.
spec fn is_harmless(
  file: MappingFile,
  guest_pages: Layer,
  host_pages: Layer,
  address: u64,
) -> Bool {
  if guest_pages.lead(address) is some(middle) {
    file.unmoved.guest.lead(address) is some(old_middle)
      and file.unmoved.host.lead(old_middle.address) is some(old_end)
      and middle.permissions == old_middle.permissions
      and (every other: u64 {
        not share_memory(file.unmoved.guest, file.unmoved.host, address, other)
      })
      and if host_pages.lead(middle.address) is some(end) {
        end.permissions == old_end.permissions and every other: u64 {
          not share_memory(guest_pages, host_pages, address, other)
            and file.unmoved.host.lead(other)?.address != end.address
        }
      } else {
        is_in_a_target(file, middle.address)
          and treats_alike(
            file.unmoved.host, middle.address, middle.permissions, old_end.permissions,
          )
      }
  }
}

spec fn are_harmless(file: MappingFile, guest_pages: Layer, host_pages: Layer) -> Bool {
  (every address: u64 {
    if file.unmoved.guest.lead(address) is some(middle) { host_pages.lead(middle.address) is none }
  }) and every address: u64 { is_harmless(file, guest_pages, host_pages, address) }
}

proof fn pages_are_harmless(
  file: MappingFile,
  chosen: [Judged],
  guest_physical: u64,
  host_physical: u64,
  guest_pages: Layer,
  host_pages: Layer,
) {
  require every judged in chosen { judged.is_true_of(file) }
  require are_pages_for(chosen, guest_physical, host_physical, guest_pages, host_pages)
  require guest_physical % region_bytes == 0
    and guest_physical + host_pages.mappings.size * region_bytes <= Space.guest_physical.end
  require host_physical % region_bytes == 0
  require is_past_guest_physical(guest_physical, file)
  require every mapping in file.unmoved.host.mappings { mapping.targets().last < host_physical }
  claim are_harmless(file, guest_pages, host_pages)
  claim can_overlay(:guest, file.unmoved.guest, guest_pages)
    and can_overlay(:host, file.unmoved.host, host_pages)

  // The guest mapped each region before, so its addresses are canonical.
  prove every judged in chosen { paging.is_canonical(judged.region.start) } by {
    prove judged.region.has(judged.region.start)
      and file.unmoved.guest.lead(judged.region.start) is not none
  }
}

proof fn nothing_else_changes(
  file: MappingFile,
  guest_pages: Layer,
  host_pages: Layer,
  guest: Layer,
  host: Layer,
) {
  require are_harmless(file, guest_pages, host_pages) and are_targets_unshared(file, guest, host)
  require is_overlay(guest, file.unmoved.guest, guest_pages)
    and is_overlay(host, file.unmoved.host, host_pages)
  claim every access: Access {
    are_alike(
      translate(guest, host, access),
      translate(file.unmoved.guest, file.unmoved.host, access),
    )
  }

  claim every address: u64 {
    every other: u64 {
      share_memory(guest, host, address, other)
        == share_memory(file.unmoved.guest, file.unmoved.host, address, other)
    }
  }
}
