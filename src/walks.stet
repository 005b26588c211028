// Walks the guest's tables and then the host's for a batch of accesses.
//
// It takes eight of them down one level at a time, with a lane for each.
import cpu/simd
import cpu/simd512
import ./batch { Batch, width }
import ./classes { Classes }
import ./entry { Entry }
import ./machine { Machine, no_route }
import ./paging { entries_per_table, offset_bits, table_bytes }

// A bit for each of the first 63 gigabytes of guest-physical memory, and one for all the rest.
pub type Gigabytes = u64

pub const beyond: Gigabytes = 1 << 63

// What was found for each of a padded batch's accesses. Only the first `size` items of each list
// count.
pub type Walks {
  pub readonly size: Size = 0,
  pub readonly gigabytes: Gigabytes = 0,  // where the host was asked for data
  routes: List<u32> = [],
  classes: List<u32> = [],
  pages: List<u64> = [],
}

pub fn Walks.new() -> Walks { Walks {} }
pub fn Walks.routes(self) -> [u32] { @routes[..@size] }
pub fn Walks.classes(self) -> [u32] { @classes[..@size] }

// Each is a guest-physical address over 4K, or 0 after a guest fault.
pub fn Walks.pages(self) -> [u64] { @pages[..@size] }

type Words = [u64; width]

// The guest's level-1 entries are the ones that miss the processor's caches. So each is prefetched,
// and its walk is only finished once this many more have been started.
const lead = 96
const ring_size = 128

pub fn Walks.run(edit self, machine: Machine, all_classes: Classes, batch: Batch) {
  (addresses, kinds) = batch.padded()
  @size = addresses.size
  @routes.grow_to(addresses.size, 0)
  @classes.grow_to(addresses.size, 0)
  @pages.grow_to(addresses.size, 0)
  @gigabytes = walk_all(
    machine,
    all_classes.first_of_route,
    addresses,
    kinds,
    edit @routes[..addresses.size],
    edit @classes[..addresses.size],
    edit @pages[..addresses.size],
  )
}

simd fn walk_all(
  machine: Machine,
  first_classes: [u32],
  addresses: [u64],
  kinds: [u8],
  edit routes: [u32],
  edit found_classes: [u32],
  edit pages: [u64],
) -> Gigabytes {
  require addresses.size == kinds.size == routes.size == found_classes.size == pages.size

  simd512.enable()
  simd.enable_gathers()
  (guest, host) = (machine.guest, machine.host)
  split_bits: u64 = if machine.splits_huge_pages() { entries_per_table - 1 } else { 0 }
  var started = [[u64(0); width]; ring_size / width], gigabytes = [Gigabytes(0); width]
  var positions = [[u64(0); width]; ring_size / width]
  for at in 0..addresses.size + lead by width {
    if at + width <= addresses.size {
      var virtual = [u64(0); width]
      for k in 0..width { virtual[k] = addresses[at + k] }
      found = walk_upper(guest.upper, machine.route_at, virtual)
      var words = [u64(0); width]
      for k in 0..width {
        is_canonical = (virtual[k] +% (1 << 47)) >> 48 == 0
        route = u64(found.notes[k]) +% ((found.offsets[k] >> offset_bits(2)) & split_bits)
        routes[at + k] = u32.wrap(if is_canonical { route } else { no_route })
        words[k] = if is_canonical { found.words[k] } else { 0 }
      }

      started[at % ring_size / width] = words
      positions[at % ring_size / width] = found.leaf_positions
    }

    if not guest.leaves.is_empty() {
      for position in positions[(at + ring_size - width) % ring_size / width] {
        guest.leaves.prefetch(Int.wrap(position))
      }
    }

    n = at - lead
    if n < 0 or n + width > addresses.size { continue }
    in_guest =
      walk_leaves(guest.leaves, started[n % ring_size / width], positions[n % ring_size / width])
    var allowed = [u64(0); width]
    var physical = [u64(0); width]
    var numbers = [u32(0); width]
    var firsts = [u32(0); width]
    for k in 0..width { allowed[k] = in_guest[k] & u64(kinds[n + k]) }
    for k in 0..width {
      physical[k] = if allowed[k] != 0 { (Entry { word: in_guest[k] }).address() } else { 0 }
    }

    for k in 0..width { numbers[k] = routes[n + k] }
    for k in 0..width { firsts[k] = first_classes[Int(numbers[k])] }

    found = walk_upper(host.upper, machine.landing_at, physical)
    in_host = walk_leaves(host.leaves, found.words, found.leaf_positions)
    for k in 0..width {
      landing = u64(found.notes[k])
      code = if (Entry { word: in_host[k] }).is_page() { landing } else { landing & ~u64(3) }
      ending = if in_host[k] & allowed[k] != 0 { code | classes.reached } else { code }
      found_classes[n + k] =
        firsts[k] +% u32.wrap(if allowed[k] != 0 { ending } else { classes.guest_fault })
    }

    for k in 0..width {
      pages[n + k] = physical[k] >> offset_bits(1)
      gigabyte = u64(1) << Int(min(physical[k] >> offset_bits(3), 63))
      gigabytes[k] |= if allowed[k] != 0 { gigabyte } else { 0 }
    }
  }

  var all: Gigabytes = 0
  for some_gigabytes in gigabytes { all |= some_gigabytes }
  all
}

// Where walks stand after a layer's upper levels.
data Reached {
  words: Words,           // of the last entry, but a large page's leads to the 4K that's wanted
  offsets: Words,         // of that 4K within a large page, or else 0
  notes: [u32; width],    // what the Machine has for that entry
  leaf_positions: Words,  // of the level-1 entry, or 0 if there's none
}

inline fn walk_upper(upper: [Entry], notes: [u32], addresses: Words) -> Reached {
  var positions = [u64(0); width], offsets = [u64(0); width]
  for k in 0..width {
    positions[k] = (addresses[k] >> offset_bits(4)) % entries_per_table
  }

  var words = read_entries(upper, positions)
  step(upper, addresses, offset_bits(3), edit positions, edit words, edit offsets)
  step(upper, addresses, offset_bits(2), edit positions, edit words, edit offsets)

  var found_notes = [u32(0); width], leaf_positions = [u64(0); width]
  for k in 0..width { found_notes[k] = notes[Int(positions[k])] }
  move_down(words, addresses, offset_bits(1), edit leaf_positions)
  for k in 0..width { words[k] +%= offsets[k] }
  Reached { words, offsets, notes: found_notes, leaf_positions }
}

inline fn walk_leaves(leaves: [Entry], words: Words, positions: Words) -> Words {
  if leaves.is_empty() { return words }
  var found = read_entries(leaves, positions)
  for k in 0..width {
    found[k] = if (Entry { word: words[k] }).is_table() { found[k] } else { words[k] }
  }

  found
}

// Goes down to the level that has this many offset bits. A walk that has already ended just reads
// its last entry again.
inline fn step(
  upper: [Entry],
  addresses: Words,
  bits: Int,
  edit positions: Words,
  edit words: Words,
  edit offsets: Words,
) {
  move_down(words, addresses, bits, edit positions)
  found = read_entries(upper, positions)
  for k in 0..width {
    is_new_page = (Entry { word: words[k] }).is_table() & (Entry { word: found[k] }).is_page()
    offsets[k] = if is_new_page {
      addresses[k] & ((u64(1) << bits) -% table_bytes)
    } else {
      offsets[k]
    }

    words[k] = found[k]
  }
}

inline fn move_down(words: Words, addresses: Words, bits: Int, edit positions: Words) {
  for k in 0..width {
    entry = Entry { word: words[k] }
    below = (entry.address() / 8) +% ((addresses[k] >> bits) % entries_per_table)
    positions[k] = if entry.is_table() { below } else { positions[k] }
  }
}

inline fn read_entries(entries: [Entry], positions: Words) -> Words {
  var words = [u64(0); width]
  for k in 0..width { words[k] = entries[Int.wrap(positions[k])].word }
  words
}
