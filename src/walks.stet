// Walks the guest's tables and then the host's for a batch of accesses.
//
// It takes eight of them down one level at a time, with a lane for each.
part proofs/walks

import cpu/simd
import cpu/simd512
import ./batch { Batch, width }
import ./classes { Classes, ending_of, full_walk }
import ./destinations { Destination, entry_number, guest_destination, offset, destination_of }
import ./entry { Entry }
import ./findings { is_group_of }
import ./lanes { Lane }
import ./machine { Machine, no_route }
import ./paging { Access, Kind, Level, allows, entries_per_table, offset_bits, table_bytes }
import ./tree { Landing, Tree, below, has_code, same_stop, destination_is_held }

// A bit for each of the first 63 gigabytes of guest-physical memory, and one for all the rest.
pub type Gigabytes = u64

pub const beyond: Gigabytes = 1 << 63

// What was found for each of a padded batch's accesses. Only the first `size` items of each list
// count.
pub type Walks {
  pub readonly size: Size = 0,
  pub readonly gigabytes: Gigabytes = 0,  // where the host was asked for data
  routes: List<u32> = [],
  classes: List<u32> = [],
  pages: List<u64> = [],
}
  claim @size <= @routes.size and @size <= @classes.size and @size <= @pages.size
  claim every page in @pages[..@size] { page < 1 << 36 }

pub fn Walks.new() -> Walks { Walks {} }
pub fn Walks.routes(self) -> [u32] { @routes[..@size] }
pub fn Walks.classes(self) -> [u32] { @classes[..@size] }

// Each is a guest-physical address over 4K, or 0 after a guest fault.
pub fn Walks.pages(self) -> [u64] { @pages[..@size] }

type Words = [u64; width]

// The guest's level-1 entries are the ones that miss the processor's caches. So each is prefetched,
// and its walk is only finished once this many more have been started.
const lead = 96
const ring_size = 128

// These are the walks of the batch's accesses, one for each.
pub spec fn Walks.are_of(self, machine: Machine, all_classes: Classes, batch: Batch) -> Bool {
  (addresses, kinds) = batch.padded()
  @size == addresses.size and every n in 0..@size {
    @routes[n] == machine.route_for(addresses[n])
      and @classes[n] == class_for(machine, all_classes.first_of_route, addresses[n], kinds[n])
      and @pages[n] == data_address(machine, addresses[n], kinds[n]) / 4096
  }
}

// An access's class has the group that the mappings put it in. So the report counts it as a
// success, or as either layer's fault, just when `mappings.translate` gives that.
pub proof fn class_has_the_right_group(
  machine: Machine,
  all_lanes: [Lane],
  all_classes: Classes,
  access: Access,
) {
  spec class = class_for(machine, all_classes.first_of_route, access.address, access.kind.bit)

  require all_classes.are_for(machine, all_lanes)

  claim all_classes.groups.get(Int(class)) is some(group)
    and is_group_of(group, machine.guest.mappings, machine.host.mappings, access)

  ending = ending_for(machine, access.address, access.kind.bit)
  ending_is_in_range(machine, access.address, access.kind.bit)
  classes.has_class(all_classes, machine, all_lanes, machine.route_for(access.address), ending)
  guest_walk_is_right(machine, access)
  destination_is_held(machine.guest, access.address)
  if guest_destination(machine.guest.mappings, access.address) is some(in_guest)
      and allows(in_guest.permissions, access.kind) {
    host_walk_is_right(machine, access, in_guest.address)
  }
}

// In every lane, an access's class starts with the reads of its own route's full walk.
pub proof fn class_has_the_right_marks(
  machine: Machine,
  all_lanes: [Lane],
  all_classes: Classes,
  address: u64,
  kind_bit: u8,
  k: Int,
) {
  spec class = class_for(machine, all_classes.first_of_route, address, kind_bit)
  spec route = machine.routes[machine.route_for(address)]

  require all_classes.are_for(machine, all_lanes), 0 <= k < all_lanes.size

  claim classes.is_walk_of(
    full_walk(all_classes.starts, class, k),
    machine,
    all_lanes[k],
    route,
    ending_of(class),
  )

  ending = ending_for(machine, address, kind_bit)
  ending_is_in_range(machine, address, kind_bit)
  classes.has_marks(all_classes, machine, all_lanes, machine.route_for(address), ending, k)
}

pub fn Walks.run(edit self, machine: Machine, all_classes: Classes, batch: Batch) {
  claim @are_of(machine, all_classes, batch)

  (addresses, kinds) = batch.padded()
  @size = addresses.size
  @routes.grow_to(addresses.size, 0)
  @classes.grow_to(addresses.size, 0)
  @pages.grow_to(addresses.size, 0)
  @gigabytes = walk_all(
    machine,
    all_classes.first_of_route,
    addresses,
    kinds,
    edit @routes[..addresses.size],
    edit @classes[..addresses.size],
    edit @pages[..addresses.size],
  )

  prove every n in 0..@size { @pages[n] < 1 << 36 } by {
    data_is_guest_physical(machine, addresses[n], kinds[n])
  }
}

simd fn walk_all(
  machine: Machine,
  first_classes: [u32],
  addresses: [u64],
  kinds: [u8],
  edit routes: [u32],
  edit found_classes: [u32],
  edit pages: [u64],
) -> Gigabytes {
  require addresses.size == kinds.size == routes.size == found_classes.size == pages.size
  require addresses.size % width == 0
  claim every n, address in addresses {
    routes[n] == machine.route_for(address)
      and found_classes[n] == class_for(machine, first_classes, address, kinds[n])
      and pages[n] == data_address(machine, address, kinds[n]) / 4096
  }

  simd512.enable()
  simd.enable_gathers()
  guest = machine.guest
  split_bits: u64 = if machine.splits_huge_pages() { entries_per_table - 1 } else { 0 }
  var started = [[u64(0); width]; ring_size / width], gigabytes = [Gigabytes(0); width]
  var positions = [[u64(0); width]; ring_size / width]
  var at = 0
  while at < addresses.size + lead {
    invariant 0 <= at and at % width == 0
    invariant every m in 0..min(at, addresses.size) { routes[m] == machine.route_for(addresses[m]) }
    invariant every m in max(at - lead, 0)..min(at, addresses.size) {
      is_started(
        guest,
        addresses[m],
        started[m % ring_size / width][m % width],
        positions[m % ring_size / width][m % width],
      )
    }

    // The walks that have left the ring are finished.
    invariant every m in 0..min(at - lead, addresses.size) {
      found_classes[m] == class_for(machine, first_classes, addresses[m], kinds[m])
        and pages[m] == data_address(machine, addresses[m], kinds[m]) / 4096
    }

    if at + width <= addresses.size {
      (started[at % ring_size / width], positions[at % ring_size / width]) =
        start_walks(machine, split_bits, addresses[at..at + width], edit routes[at..at + width])
    }

    if not guest.leaves.is_empty() {
      for position in positions[(at + ring_size - width) % ring_size / width] {
        guest.leaves.prefetch(Int.wrap(position))
      }
    }

    n = at - lead
    at += width
    if n < 0 or n + width > addresses.size { continue }
    finish_walks(
      machine,
      first_classes,
      proof_only(addresses[n..n + width]),
      walk_leaves(guest, started[n % ring_size / width], positions[n % ring_size / width]),
      kinds[n..n + width],
      routes[n..n + width],
      edit found_classes[n..n + width],
      edit pages[n..n + width],
      edit gigabytes,
    )
  }

  var all: Gigabytes = 0
  for some_gigabytes in gigabytes { all |= some_gigabytes }
  all
}

// Walks the guest's upper levels. Returns the last words, and the positions of the level-1 entries.
inline fn start_walks(
  machine: Machine,
  split_bits: u64,
  addresses: [u64],
  edit routes: [u32],
) -> (Words, Words) {
  require addresses.size == routes.size == width
  proved require split_bits == if machine.splits_huge_pages() { 511 } else { 0 }
  claim every k in 0..width {
    routes[k] == machine.route_for(addresses[k])
      and is_started(machine.guest, addresses[k], result.0[k], result.1[k])
  }

  var virtual = [u64(0); width], words = [u64(0); width]
  for k in 0..width { virtual[k] = addresses[k] }
  found = walk_upper(machine.guest, machine.route_at, virtual)
  for k in 0..width {
    invariant every j in 0..k { routes[j] == machine.route_for(addresses[j]) }

    is_canonical = (virtual[k] +% (1 << 47)) >> 48 == 0
    route = u64(found.notes[k]) +% ((found.offsets[k] >> offset_bits(2)) & split_bits)
    proof route_is_found(machine, addresses[k], split_bits)
    proof leaf_is_last(machine.guest, addresses[k], found.leaf_positions[k])
    routes[k] = u32.wrap(if is_canonical { route } else { no_route })
    words[k] = if is_canonical { found.words[k] } else { 0 }
  }

  (words, found.leaf_positions)
}

// Goes on from the guest's last entries, through the host's tables.
inline fn finish_walks(
  machine: Machine,
  first_classes: [u32],
  addresses: ProofOnly<List<u64>>,
  in_guest: Words,
  kinds: [u8],
  routes: [u32],
  edit found_classes: [u32],
  edit pages: [u64],
  edit gigabytes: [Gigabytes; width],
) {
  require kinds.size == routes.size == found_classes.size == pages.size == width
  proved require addresses.size == width and every k in 0..width {
    routes[k] == machine.route_for(addresses[k])
      and in_guest[k] == guest_word(machine.guest, addresses[k])
  }

  claim every k in 0..width {
    found_classes[k] == class_for(machine, first_classes, addresses[k], kinds[k])
      and pages[k] == data_address(machine, addresses[k], kinds[k]) / 4096
  }

  var allowed = [u64(0); width]
  var physical = [u64(0); width]
  var numbers = [u32(0); width]
  var firsts = [u32(0); width]
  for k in 0..width { allowed[k] = in_guest[k] & u64(kinds[k]) }
  for k in 0..width {
    physical[k] = if allowed[k] != 0 { (Entry { word: in_guest[k] }).address() } else { 0 }
  }

  for k in 0..width { numbers[k] = routes[k] }
  for k in 0..width { firsts[k] = first_classes[Int(numbers[k])] }

  found = walk_upper(machine.host, machine.landing_at, physical)
  in_host = walk_leaves(machine.host, found.words, found.leaf_positions)
  for k in 0..width {
    invariant every j in 0..k {
      found_classes[j] == class_for(machine, first_classes, addresses[j], kinds[j])
    }

    prove physical[k] == data_address(machine, addresses[k], kinds[k])
    proof leaf_is_last(machine.host, physical[k], found.leaf_positions[k])
    prove in_host[k] == last_word(machine.host, physical[k])
    landing = u64(found.notes[k])
    code = if (Entry { word: in_host[k] }).is_page() { landing } else { landing & ~u64(3) }
    ending = if in_host[k] & allowed[k] != 0 { code | classes.reached } else { code }
    found_classes[k] =
      firsts[k] +% u32.wrap(if allowed[k] != 0 { ending } else { classes.guest_fault })
  }

  for k in 0..width {
    pages[k] = physical[k] >> offset_bits(1)
    gigabyte = u64(1) << Int(min(physical[k] >> offset_bits(3), 63))
    gigabytes[k] |= if allowed[k] != 0 { gigabyte } else { 0 }
  }
}

// Where walks stand after a layer's upper levels.
data Reached {
  words: Words,           // of the last entry, but a large page's leads to the 4K that's wanted
  offsets: Words,         // of that 4K within a large page, or else 0
  notes: [u32; width],    // what the Machine has for that entry
  leaf_positions: Words,  // of the level-1 entry, or 0 if there's none
}

inline fn walk_upper(tree: Tree, notes: [u32], addresses: Words) -> Reached {
  claim every k, address in addresses {
    result.words[k] == upper_word(tree, address)
      and result.offsets[k] == offset_at(tree, tree.stop(address), address)
      and notes.get(tree.stop(address)) == result.notes[k]
      and has_leaf_position(tree, address, result.leaf_positions[k])
  }

  upper = tree.upper
  var positions = [u64(0); width], offsets = [u64(0); width]
  for k in 0..width {
    positions[k] = (addresses[k] >> offset_bits(4)) % entries_per_table
  }

  var words = read_entries(upper, positions)
  prove every k, address in addresses {
    stands_at(tree, tree.at_level4(address), address, positions[k], words[k], offsets[k])
  }

  step(upper, addresses, 3, edit positions, edit words, edit offsets)

  step(upper, addresses, 2, edit positions, edit words, edit offsets)

  var found_notes = [u32(0); width], leaf_positions = [u64(0); width]
  for k in 0..width { found_notes[k] = notes[Int(positions[k])] }
  move_down(words, addresses, 1, edit leaf_positions)
  for k in 0..width { words[k] +%= offsets[k] }
  Reached { words, offsets, notes: found_notes, leaf_positions }
}

inline fn walk_leaves(tree: Tree, words: Words, positions: Words) -> Words {
  claim every k in 0..width { result[k] == leaf_word(tree, words[k], positions[k]) }

  if tree.leaves.is_empty() { return words }
  var found = read_entries(tree.leaves, positions)
  for k in 0..width {
    found[k] = if (Entry { word: words[k] }).is_table() { found[k] } else { words[k] }
  }

  found
}

// Goes down to this level. A walk that has already ended just reads its last entry again.
inline fn step(
  upper: [Entry],
  addresses: Words,
  level: Level,
  edit positions: Words,
  edit words: Words,
  edit offsets: Words,
) {
  proved require level is 2 | 3
  claim every k, address in addresses {
    above = Entry { word: (old words)[k] }
    positions[k]
        == (if above.is_table() { below(above, address, level) } else { Int((old positions)[k]) })
      and upper.get(Int.wrap(positions[k])) == Entry { word: words[k] }
      and offsets[k]
        == if above.is_table() and (Entry { word: words[k] }).is_page() {
          offset(address, level) - offset(address, 1)
        } else {
          (old offsets)[k]
        }
  }

  move_down(words, addresses, level, edit positions)
  found = read_entries(upper, positions)
  for k in 0..width {
    is_new_page = (Entry { word: words[k] }).is_table() & (Entry { word: found[k] }).is_page()
    offsets[k] = if is_new_page { small_page_offset(addresses[k], level) } else { offsets[k] }

    words[k] = found[k]
  }
}

// Where an address's 4K starts, within a page of this level.
inline fn small_page_offset(address: u64, level: Level) -> u64 {
  proved require level is 2 | 3
  claim result == offset(address, level) - offset(address, 1)

  address & ((u64(1) << offset_bits(level)) -% table_bytes)
}

inline fn move_down(words: Words, addresses: Words, level: Level, edit positions: Words) {
  claim every k, address in addresses {
    above = Entry { word: words[k] }
    positions[k]
      == if above.is_table() { below(above, address, level) } else { Int((old positions)[k]) }
  }

  for k in 0..width {
    entry = Entry { word: words[k] }
    position = (entry.address() / 8) +% ((addresses[k] >> offset_bits(level)) % entries_per_table)
    positions[k] = if entry.is_table() { position } else { positions[k] }
  }
}

inline fn read_entries(entries: [Entry], positions: Words) -> Words {
  claim every k in 0..width {
    entries.get(Int.wrap(positions[k])) == Entry { word: result[k] }
  }

  var words = [u64(0); width]
  for k in 0..width { words[k] = entries[Int.wrap(positions[k])].word }
  words
}
