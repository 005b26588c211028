// Makes a mapping file's moves, which leaves the mappings as if they'd been written that way.
part proofs/moves

import ./judging { Judged, are_targets_unshared, is_in_a_target, plain_count }
import ./layers { Layers }
import ./mapping_file { MappingFile }
import ./mappings { Layer, Mapping, share_memory, translate }
import ./memory { BuildError, Space }
import ./overlay { appending_overlays, can_overlay, is_overlay, with_pages }
import ./paging { Access, Outcome, Permissions }
import ./regions { region_bytes, treats_alike }
import ./spans { Span }
import ./syntax { BadLine }

spec fn are_alike(outcome: Outcome, other: Outcome) -> Bool {
  match outcome {
    :reached(_) => other is :reached(_)
    :guest_fault(_) => other == outcome
    :host_fault(reason, _) => other is :host_fault(other_reason, _) and other_reason == reason
  }
}

spec fn is_large(guest: Layer, host: Layer, start: u64) -> Bool {
  any upper in guest.mappings {
    upper.first == start
      and upper.page is :large
      and any lower in host.mappings { lower.first == upper.target and lower.page is :large }
  }
}

spec fn is_at_target(guest: Layer, before: Layer, start: u64, target: u64) -> Bool {
  before.lead(start) is some(lead)
    and any page in guest.mappings { is_large_page(page, start, target, lead.permissions) }
}

pub fn make(take file: MappingFile, max_tables: Int) -> Layers fails BadLine | BuildError {
  spec unmoved = (old file).unmoved

  // An access succeeds just if it did before, and otherwise the same layer refuses it, for the same
  // reason.
  claim if succeeds {
    every access: Access {
      are_alike(
        translate(result.guest, result.host, access),
        translate(unmoved.guest, unmoved.host, access),
      )
    }
  }

  claim if succeeds {
    every address: u64 {
      every other: u64 {
        share_memory(result.guest, result.host, address, other)
          == share_memory(unmoved.guest, unmoved.host, address, other)
      }
    }
  }

  // Each region of a plain move is now one 2M guest page, over one 2M host page.
  claim if succeeds {
    every move in file.moves {
      if move.target is none { is_large(result.guest, result.host, move.start) }
    }
  }

  // Each of the others is one 2M guest page that leads to its target, with the permissions it had.
  claim if succeeds {
    every move in file.moves {
      if move.target is some(target) {
        is_at_target(result.guest, unmoved.guest, move.start, target)
      }
    }
  }

  // The host's mappings all stay as they were, and it only gains one for each plain move.
  claim if succeeds {
    unmoved.host.mappings.is_prefix_of(result.host.mappings)
      and result.host.mappings.size == unmoved.host.mappings.size + plain_count(file)
  }

  // No move is skipped because the parser set it aside.
  claim if (old file).misplaced_move is not none { fails }

  if file.moves.is_empty() and file.misplaced_move is none { return file.unmoved }

  chosen = judging.judge_moves(file)

  // Moves could otherwise make room for tables that have none, or be where the tables start.
  memory.check_room(file.unmoved, max_tables)

  fresh_count = file.moves.count(move => move.target is none)
  guest_physical = fresh_start(:guest_physical, end_of_guest_physical(file), fresh_count)
  host_physical =
    fresh_start(:host_physical, end_of(file.unmoved.host, Mapping.targets), fresh_count)

  (guest_pages, host_pages) = new_pages(chosen, guest_physical, host_physical)
  proof pages_are_harmless(file, chosen, guest_physical, host_physical, guest_pages, host_pages)
  (guest, host) =
    (with_pages(file.unmoved.guest, guest_pages), file.unmoved.host.followed_by(host_pages))
  judging.check_targets_unshared(file, guest, host)

  // Both layers now have the new pages laid over them.
  proof appending_overlays(host, file.unmoved.host, host_pages)
  proof nothing_else_changes(file, guest_pages, host_pages, guest, host)
  Layers(guest, host, file.unmoved.tables_start)
}

// The regions with no target take consecutive pages of each layer, from these two addresses up.
fn new_pages(chosen: [Judged], guest_physical: u64, host_physical: u64) -> (Layer, Layer) {
  claim are_pages_for(chosen, guest_physical, host_physical, result.0, result.1)

  var guest = Layer.new(), host = Layer.new()
  for n, judged in chosen {
    invariant are_pages_for(chosen[..n], guest_physical, host_physical, guest, host)

    Judged { move, region } = judged
    offset = u64(host.mappings.size) * region_bytes
    guest.push(large_page(move.start, move.target else (guest_physical + offset), region.guest))
    if move.target is none {
      host.push(large_page(guest_physical + offset, host_physical + offset, region.host))
    }
  }

  (guest, host)
}

// A target counts like the guest line that it stands for, so no fresh page can land on one.
fn end_of_guest_physical(file: MappingFile) -> u64 {
  claim is_past_guest_physical(result, file)

  var end =
    max(end_of(file.unmoved.guest, Mapping.targets), end_of(file.unmoved.host, Mapping.sources))
  for move in file.moves {
    if move.target is some(target) { end = max(end, target + region_bytes) }
  }

  end
}

// Where the physical memory ends that one side of a layer's lines names.
inline fn end_of(layer: Layer, side: fn(Mapping) -> Span) -> u64 {
  claim every mapping in layer.mappings { side(mapping).last < result }

  var end: u64 = 0
  for mapping in layer.mappings { end = max(end, side(mapping).last + 1) }
  end
}

fn fresh_start(space: Space, used_end: u64, count: Size) -> u64 fails BuildError {
  claim if succeeds {
    result >= used_end and result % region_bytes == 0 and result + count * region_bytes <= space.end
  }

  start = used_end.round_up(region_bytes)
  if u64(count) > (space.end - start) / region_bytes { fail :no_room_to_move(count, space) }
  start
}

fn large_page(first: u64, target: u64, permissions: Permissions) -> Mapping {
  Mapping { first, last: first + (region_bytes - 1), target, page: :large, permissions }
}
