// The nested TLB, for the lanes that have the pages as given.
//
// Some of those lanes look up all four of the guest's tables for every access. So each route has
// its slots and tags worked out ahead of time, and there's no branch on what an access needs.
part proofs/given_nested_tlb

import cpu/simd512
import ./bank { Bank, Key, is_size, no_tag }
import ./classes { ending_count, ending_of }
import ./host_cache { prefix_of }
import ./lanes { Half, Lane, are_within, given_lanes_with, half_width }
import ./machine { Machine, Route }
import ./marks { Marks, Part, data_part }
import ./paging { Level, top_level }
import ./store { SlotCount }
import ./walks { Walks }

// A route has one for each of its tables, from level 1 up.
data TableLookup { slot: u32, tag: u32 = no_tag }

// How to find the slot for the data, by an access's ending.
data DataLookup { shift: u32, first_slot: u32, slot_mask: u32, skipped: Marks }

// One bank has the slots for all three page sizes, and then a spare one for each part of a walk. A
// lookup that can't change anything goes to its part's spare, so that it doesn't wait for another.
pub type NestedTlb {
  bank: Bank<half_width>,
  enabled: Half,
  for_tables: List<[TableLookup; 4]>,
  high_tags: List<[u32; 4]>,  // for the same tables
  for_data: [DataLookup; ending_count],
}
  claim is_size(slots_in(@bank)) and @bank.size() == 3 * slots_in(@bank) + 5
  claim every ending, lookup in @for_data { is_data_lookup(lookup, u32(ending), slots_in(@bank)) }

pub fn NestedTlb.new(slots: SlotCount, machine: Machine, all_lanes: [Lane]) -> NestedTlb {
  claim result.bank.is_empty() and result.bank.is_wide() == machine.has_wide_pages()
  claim result.for_tables.size == result.high_tags.size == machine.routes.size
  claim every n, route in machine.routes {
    are_table_lookups(
      result.for_tables[n],
      result.high_tags[n],
      machine,
      route,
      slots_in(result.bank),
    )
  }

  size = max(slots, 1)
  lookups = machine.routes.map(route => table_lookups(machine, route, size))
  var for_data = [data_lookup(0, size); ending_count]
  for ending in 1..ending_count { for_data[ending] = data_lookup(u32(ending), size) }
  NestedTlb {
    bank: Bank(3 * size + 5, machine.has_wide_pages()),
    enabled: given_lanes_with(all_lanes, lane => lane.shortcuts.nested_tlb > 0),
    for_tables: lookups.map(pair => pair.0),
    high_tags: lookups.map(pair => pair.1),
    for_data,
  }
}

// A table in the same host page as the next one down is counted as a hit, which its spare slot
// always gives. Any lane that looks for it goes on to look for that one, and the cost is the same.
fn table_lookups(machine: Machine, route: Route, size: Int) -> ([TableLookup; 4], [u32; 4]) {
  proved require is_size(size)
  claim are_table_lookups(result.0, result.1, machine, route, size)

  var lookups = [TableLookup { slot: 0 }; 4], high_tags = [no_tag; 4]
  var below: (Int, u64)? = none
  for level in 1..top_level + 1 {
    invariant below is none or any done in 1..level { host_page_of(machine, route, done) == below }

    lookups[level - 1].slot = u32(3 * size + level)
    home = machine.home(route, :given, level) else continue
    host_level = home.landing.given
    tag = prefix_of(home.page, host_level)
    if below == (host_level, tag) { continue }
    below = (host_level, tag)
    lookups[level - 1].tag = u32.wrap(tag)
    high_tags[level - 1] = u32(tag >> 32)
    lookups[level - 1].slot = u32((host_level - 1) * size + Int(u32.wrap(tag) & u32(size - 1)))
  }

  (lookups, high_tags)
}

fn data_lookup(ending: u32, size: Int) -> DataLookup {
  claim is_data_lookup(result, ending, size)

  landing = classes.host_landing(ending)
  if landing is some(found) and found.is_mapped() {
    given = found.given
    return DataLookup {
      shift: u32(9 * (given - 1)),
      first_slot: u32((given - 1) * size),
      slot_mask: u32(size - 1),
      skipped: marks.down_to(data_part, 1),
    }
  }

  DataLookup { shift: 0, first_slot: u32(3 * size), slot_mask: 0, skipped: 0 }
}

pub simd fn NestedTlb.run(edit self, walks: Walks, edit rows: [Half]) {
  claim are_within(rows, old rows)

  simd512.enable()
  if @bank.is_wide() { @run_all(walks, true, edit rows) } else { @run_all(walks, false, edit rows) }
}

inline fn NestedTlb.run_all(edit self, walks: Walks, is_wide: Bool, edit rows: [Half]) {
  require rows.size == walks.size
  proved require is_wide == @bank.is_wide()
  claim are_within(rows, old rows)

  (routes, found_classes, pages) = (walks.routes(), walks.classes(), walks.pages())
  enabled = @enabled
  for n in 0..rows.size {
    var row = rows[n], skipped = [Marks(0); half_width]
    route = Int(routes[n])
    @look_for_table(route, 4, is_wide, row, edit skipped)
    @look_for_table(route, 3, is_wide, row, edit skipped)
    @look_for_table(route, 2, is_wide, row, edit skipped)
    @look_for_table(route, 1, is_wide, row, edit skipped)
    @look_for_data(ending_of(found_classes[n]), pages[n], is_wide, row, edit skipped)
    for k in 0..half_width { row[k] &= ~(skipped[k] & enabled[k]) }
    rows[n] = row
  }
}

inline fn NestedTlb.look_for_table(
  edit self,
  route: Int,
  level: Level,
  is_wide: Bool,
  row: Half,
  edit skipped: Half,
) {
  proved require is_wide == @bank.is_wide()
  claim 0 <= route < @for_tables.size and (not is_wide or route < @high_tags.size)
  claim has_looked(old self, self, @table_key(route, level), old skipped, skipped)

  TableLookup { slot, tag } = @for_tables[route][level - 1]
  high: u32? = if is_wide { @high_tags[route][level - 1] } else { none }
  @look(Int(slot), tag, high, level, marks.down_to(level, 1), row, edit skipped)
}

inline fn NestedTlb.look_for_data(
  edit self,
  ending: u32,
  page: u64,
  is_wide: Bool,
  row: Half,
  edit skipped: Half,
) {
  require ending < ending_count
  proved require is_wide == @bank.is_wide()
  claim if classes.host_landing(ending) is some(landing) and landing.is_mapped() {
    key = page_key(slots_in(@bank), is_wide, landing.given, prefix_of(page, landing.given))
    has_looked(old self, self, key, old skipped, skipped)
  } else {
    spare = Key { slot: 3 * slots_in(@bank), tag: u32.wrap(page), high: high_of(is_wide, page) }
    @bank.only_gained(old @bank, spare) and skipped == old skipped
  }

  lookup = @for_data[Int(ending)]
  tag = page >> Int(lookup.shift & 63)
  slot = Int(lookup.first_slot) + Int(u32.wrap(tag) & lookup.slot_mask)
  high: u32? = if is_wide { u32(tag >> 32) } else { none }
  @look(slot, u32.wrap(tag), high, data_part, lookup.skipped, row, edit skipped)
}

// A lane that has no nested TLB asks too, but its hits are ignored. One that doesn't make this walk
// has no reads to lose.
inline fn NestedTlb.look(
  edit self,
  slot: Int,
  tag: u32,
  high_tag: u32?,
  part: Part,
  if_hit: Marks,
  row: Half,
  edit skipped: Half,
) {
  claim has_looked(old self, self, Key { slot, tag, high: high_tag }, old skipped, skipped)
  claim if if_hit == 0 { skipped == old skipped }

  wanted = marks.read(part, top_level)
  had = @bank.exchange_wide(slot, tag, high_tag, k => row[k] & wanted != 0)
  for k in 0..half_width {
    skipped[k] |= if had[k] == tag { if_hit } else { 0 }
  }
}
