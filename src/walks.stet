// Walks the guest's tables and then the host's for a batch of accesses.
//
// It takes a block of them down one level at a time, so that many reads are under way at once.
import cpu/simd
import cpu/simd512
import ./batch { Batch }
import ./classes { Classes }
import ./entry { Entry }
import ./machine { Machine, no_route }
import ./paging { Level, entry_index, offset_bits }
import ./tree { Tree, position_below }

// A bit for each of the first 63 gigabytes of guest-physical memory, and one for all the rest.
pub type Gigabytes = u64

pub const beyond: Gigabytes = 1 << 63

// What was found for each access. Only the first `size` items of each list count.
pub type Walks {
  pub readonly size: Size = 0,
  pub readonly gigabytes: Gigabytes = 0,  // where the host was asked for data
  routes: List<u32> = [],
  classes: List<u32> = [],
  pages: List<u64> = [],
}

pub fn Walks.new() -> Walks { Walks {} }
pub fn Walks.routes(self) -> [u32] { @routes[..@size] }
pub fn Walks.classes(self) -> [u32] { @classes[..@size] }

// Each is a guest-physical address over 4K, or 0 after a guest fault.
pub fn Walks.pages(self) -> [u64] { @pages[..@size] }

const block_size = 128
const width = 8

pub fn Walks.run(edit self, machine: Machine, all_classes: Classes, batch: Batch) {
  @size = batch.size
  room = @size.round_up(block_size)
  @routes.grow_to(room, 0)
  @classes.grow_to(room, 0)
  @pages.grow_to(room, 0)
  for start in 0..@size by block_size {
    count = min(block_size, @size - start)
    var addresses = [u64(0); block_size], kinds = [u8(0); block_size]
    addresses[..count].copy_from(batch.addresses()[start..start + count])
    kinds[..count].copy_from(batch.kinds()[start..start + count])
    end = start + block_size
    walk_block(
      machine,
      all_classes.first_of_route,
      addresses,
      kinds,
      edit @routes[start..end],
      edit @classes[start..end],
      edit @pages[start..end],
    )
  }

  @gigabytes = gigabytes_of(@pages(), @classes())
}

simd fn gigabytes_of(pages: [u64], found_classes: [u32]) -> Gigabytes {
  require pages.size == found_classes.size

  simd512.enable()
  var found: Gigabytes = 0
  for n, page in pages {
    is_asked = found_classes[n] % classes.ending_count != classes.guest_fault
    found |= u64(is_asked) << Int(min(page >> 18, 63))
  }

  found
}

simd fn walk_block(
  machine: Machine,
  first_classes: [u32],
  addresses: [u64; block_size],
  kinds: [u8; block_size],
  edit routes: [u32],
  edit found_classes: [u32],
  edit pages: [u64],
) {
  require routes.size == block_size, found_classes.size == block_size, pages.size == block_size

  simd512.enable()
  simd.enable_gathers()
  var descent = Descent {}, physical = [u64(0); block_size], allowed = [u64(0); block_size]
  descent.run(machine.guest, machine.route_at, addresses)
  split_bits: u64 = if machine.splits_huge_pages() { 511 } else { 0 }
  for n in 0..block_size {
    is_canonical = (addresses[n] +% (1 << 47)) >> 48 == 0
    route = u64(descent.notes[n]) +% ((descent.offsets[n] >> offset_bits(2)) & split_bits)
    routes[n] = if is_canonical { u32.wrap(route) } else { u32(no_route) }
    entry = descent.entries[n]
    allowed[n] = if is_canonical { u64(entry.permissions()) & u64(kinds[n]) } else { 0 }
    physical[n] = if allowed[n] != 0 { entry.address() | descent.offsets[n] } else { 0 }
    pages[n] = physical[n] >> offset_bits(1)
  }

  descent.run(machine.host, machine.landing_at, physical)
  for at in 0..block_size by width {
    var firsts = [u32(0); width]
    for k in 0..width { firsts[k] = first_classes[Int(routes[at + k])] }
    for k in 0..width { found_classes[at + k] = firsts[k] }
  }

  for n in 0..block_size {
    entry = descent.entries[n]
    code = if entry.is_page() { descent.notes[n] } else { descent.notes[n] & ~u32(3) }
    ending = if u64(entry.permissions()) & allowed[n] != 0 { code | classes.reached } else { code }
    found_classes[n] +%= if allowed[n] != 0 { ending } else { classes.guest_fault }
  }
}

// One layer's walks for a block.
type Descent {
  positions: [Int; block_size] = [0; block_size],  // of the last upper entry that was read
  notes: [u32; block_size] = [0; block_size],      // what the Machine has for that position
  entries: [Entry; block_size] = [Entry.absent(); block_size],
  offsets: [u64; block_size] = [0; block_size],  // within the page, or 0 if there's none
}

inline fn Descent.run(edit self, tree: Tree, notes: [u32], addresses: [u64; block_size]) {
  upper = tree.upper[..]
  for at in 0..block_size by width {
    for k in 0..width { @positions[at + k] = entry_index(addresses[at + k], 4) }
    for k in 0..width { @entries[at + k] = upper[@positions[at + k]] }
    for k in 0..width { @offsets[at + k] = 0 }
  }

  @step(upper, addresses, 3)
  @step(upper, addresses, 2)
  for at in 0..block_size by width {
    for k in 0..width { @notes[at + k] = notes[@positions[at + k]] }
  }

  if tree.leaves.is_empty() { return }
  leaves = tree.leaves[..]
  for at in 0..block_size by width {
    var below = [0; width], found = [Entry.absent(); width]
    for k in 0..width {
      entry = @entries[at + k]
      below[k] = if entry.is_table() { position_below(entry, addresses[at + k], 1) } else { 0 }
    }

    for k in 0..width { found[k] = leaves[below[k]] }
    for k in 0..width {
      @entries[at + k] = if @entries[at + k].is_table() { found[k] } else { @entries[at + k] }
    }
  }
}

// A walk that has already ended just reads its last entry again.
inline fn Descent.step(edit self, upper: [Entry], addresses: [u64; block_size], level: Level) {
  for at in 0..block_size by width {
    var below = [0; width]
    for k in 0..width {
      entry = @entries[at + k]
      below[k] = if entry.is_table() {
        position_below(entry, addresses[at + k], level)
      } else {
        @positions[at + k]
      }
    }

    var found = [Entry.absent(); width]
    for k in 0..width { found[k] = upper[below[k]] }
    for k in 0..width {
      offset = addresses[at + k] & ((u64(1) << offset_bits(level)) - 1)
      is_new_page = @entries[at + k].is_table() & found[k].is_page()
      @offsets[at + k] = if is_new_page { offset } else { @offsets[at + k] }
      (@positions[at + k], @entries[at + k]) = (below[k], found[k])
    }
  }
}
