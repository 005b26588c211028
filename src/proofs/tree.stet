// Why a Tree holds just what its mappings say.
part of tree

// An entry at which a walk ends: a hole, or a page that's aligned for its level, or a run.
pub spec fn is_last_entry(entry: Entry, level: Int) -> Bool {
  entry.word == 0
    or (entry.is_page()
      and not entry.is_table()
      and entry.address() < paging.host_physical_end
      and level < top_level
      and if entry.is_run() { level == 2 } else { offset(entry.address(), level) == 0 })
}

// An upper entry ends a walk, or else leads to a table of the next level that's noted as its own.
spec fn is_in_place(
  entry: Entry,
  at: Int,
  levels: [Level],
  numbers: [Int],
  leaf_numbers: [Int],
) -> Bool {
  (some(level), some(above)) = (levels.get(at / 512), numbers.get(at / 512)) else return false
  if level == 1 { return false }
  if not entry.is_table() { return is_last_entry(entry, level) }

  (table, number) = (entry.word / 4096, 512 * above + at % 512)
  entry.word % 4096 == 16
    and if level == 2 {
      leaf_numbers.get(table) == number
    } else {
      levels.get(table) == level - 1 and numbers.get(table) == number
    }
}

pub spec fn below(parent: Entry, address: u64, level: Int) -> Int {
  512 * (parent.word / 4096) + entry_number(address, level) % 512
}

pub spec fn Tree.level_at(self, at: Int) -> Int { @levels.get(at / 512) else 0 }

pub spec fn Tree.number_at(self, at: Int) -> Int {
  512 * (@numbers.get(at / 512) else 0) + at % 512
}

// This upper entry is the one that the address has at its level.
pub spec fn Tree.is_for(self, at: Int, address: u64) -> Bool {
  0 <= at < @upper.size and @number_at(at) == entry_number(address, @level_at(at))
}

// Where a walk stands after the root, and after each of the next two levels. One that has ended
// stays where it is.
pub spec fn Tree.at_level4(self, address: u64) -> Int {
  claim @is_for(result, address) and @level_at(result) == 4

  entry_number(address, 4)
}

pub spec fn Tree.at_level3(self, address: u64) -> Int {
  claim @is_for(result, address)
  claim @level_at(result) == if @upper[@at_level4(address)].is_table() { 3 } else { 4 }

  at = @at_level4(address)
  if @upper[at].is_table() { below(@upper[at], address, 3) } else { at }
}

pub spec fn Tree.stop(self, address: u64) -> Int {
  claim @is_for(result, address)
  claim @level_at(result)
    == if @upper[@at_level3(address)].is_table() { 2 } else { @level_at(@at_level3(address)) }
  claim if @upper[result].is_table() {
    @level_at(result) == 2 and 0 <= below(@upper[result], address, 1) < @leaves.size
  }

  at = @at_level3(address)
  if @upper[at].is_table() { below(@upper[at], address, 2) } else { at }
}

// Where the last entry of a walk leads an address.
pub spec fn destination_by(entry: Entry, level: Int, address: u64) -> Destination? {
  if not entry.is_page() { return none }
  Destination {
    address: entry.address() +% offset(address, level),
    level: if entry.is_run() { 1 } else { level },
    permissions: entry.permissions(),
  }
}

// A walk gets as far as this level, and reads the entry at this position.
spec fn Tree.leads_to(self, address: u64, level: Int, at: Int) -> Bool {
  match level {
    1 => @upper[@stop(address)].is_table() and at == below(@upper[@stop(address)], address, 1)
    2 => at == @stop(address) and @level_at(at) == 2
    3 => at == @at_level3(address) and @level_at(at) == 3
    else => at == @at_level4(address)
  }
}

proof fn one_level_down(tree: Tree, address: u64, level: Level, at: Int) {
  require level < top_level and tree.leads_to(address, level + 1, at) and tree.upper[at].is_table()
  claim tree.leads_to(address, level, below(tree.upper[at], address, level))
}

spec fn has_same_destinations(before: Tree, after: Tree) -> Bool {
  every address: u64 { after.destination(address) == before.destination(address) }
}

// One entry's addresses were holes, and now lead where it says. No other has changed.
spec fn has_put(before: Tree, after: Tree, address: u64, level: Int, entry: Entry) -> Bool {
  every other: u64 {
    if entry_number(other, level) == entry_number(address, level) {
      before.destination(other) is none
        and after.destination(other) == destination_by(entry, level, other)
    } else {
      after.destination(other) == before.destination(other)
    }
  }
}

// The same, for the first bytes of a mapping.
spec fn has_added(before: Tree, after: Tree, mapping: Mapping, bytes: Int) -> Bool {
  every address: u64 {
    if 0 <= low_bits(address) - low_bits(mapping.first) < bytes {
      before.destination(address) is none
        and after.destination(address) == destination_in(mapping, address)
    } else {
      after.destination(address) == before.destination(address)
    }
  }
}

proof fn empty_table_changes_nothing(before: Tree, after: Tree, parent: Int) {
  require 0 <= parent < before.upper.size <= after.upper.size
  require before.leaves.is_prefix_of(after.leaves), before.levels.is_prefix_of(after.levels)
  require every at in 0..before.upper.size { at == parent or after.upper[at] == before.upper[at] }
  require every at in before.upper.size..after.upper.size { after.upper[at].word == 0 }
  require every at in before.leaves.size..after.leaves.size { after.leaves[at].word == 0 }
  require before.upper[parent].word == 0, after.upper[parent].is_table()
  require after.upper[parent].word / 4096 * 512
    == if before.level_at(parent) == 2 { before.leaves.size } else { before.upper.size }
  claim has_same_destinations(before, after)
}

proof fn leaf_is_put(before: Tree, after: Tree, address: u64, entry: Entry) {
  spec at = below(before.upper[before.stop(address)], address, 1)

  require before.upper[before.stop(address)].is_table() and before.leaves[at].word == 0
  require after.upper == before.upper and after.levels == before.levels
  require after.leaves == before.leaves.with_item_at(at, entry)

  claim has_put(before, after, address, 1, entry)

  prove every other: u64 {
    if entry_number(other, 1) == entry_number(address, 1) {
      before.destination(other) is none
        and after.destination(other) == destination_by(entry, 1, other)
    } else {
      after.destination(other) == before.destination(other)
    }
  } by {
    same_leaf(before, address, other)
  }
}

// Two addresses share a level-1 entry only if they're in the same 4K page.
proof fn same_leaf(tree: Tree, address: u64, other: u64) {
  require tree.upper[tree.stop(address)].is_table()
  claim tree.leads_to(other, 1, below(tree.upper[tree.stop(address)], address, 1))
    == (entry_number(other, 1) == entry_number(address, 1))
}

pub proof fn same_stop(tree: Tree, address: u64, other: u64) {
  spec level = tree.level_at(tree.stop(address))
  claim (tree.stop(other) == tree.stop(address))
    == (entry_number(other, level) == entry_number(address, level))
}

proof fn large_page_is_put(before: Tree, after: Tree, address: u64, level: Level, entry: Entry) {
  spec at = before.stop(address)

  require before.level_at(at) == level and before.upper[at].word == 0 and not entry.is_table()
  require after.leaves == before.leaves and after.levels == before.levels
  require after.upper == before.upper.with_item_at(at, entry)

  claim has_put(before, after, address, level, entry)

  prove every other: u64 {
    if entry_number(other, level) == entry_number(address, level) {
      before.destination(other) is none
        and after.destination(other) == destination_by(entry, level, other)
    } else {
      after.destination(other) == before.destination(other)
    }
  } by {
    prove after.at_level3(other) == before.at_level3(other)
    same_stop(before, address, other)
  }
}

proof fn next_page_is_added(
  start: Tree,
  before: Tree,
  after: Tree,
  mapping: Mapping,
  address: u64,
  level: Level,
  entry: Entry,
) {
  require level < top_level, destinations.is_piece_of(mapping, address, level)
  require entry.is_page() and entry.address() == mapping.target + (address - mapping.first)
  require entry.permissions() == mapping.permissions
  require mapping.page.level == if entry.is_run() { 1 } else { level }
  require has_added(start, before, mapping, address - mapping.first)
  require has_put(before, after, address, level, entry)
  claim has_added(start, after, mapping, address - mapping.first + bytes_in(1, level))
}
