// One layer's tables, built from mappings in any order, with no list of them and no sort.
//
// An entry refers to a table by where it lies in the tree's own memory. The level-1 tables have a
// list to themselves, so that a caller can keep a note for each upper entry. One that a single
// mapping fills is only kept as a run, in the entry above it.
part proofs/tree, proofs/landings

import ./destinations {
  Destination, bytes_in, entry_number, is_whole, low_bits, offset, destination_in, destination_of,
}
import ./entry { Entry }
import ./mappings { Layer, Mapping }
import ./paging {
  Level, PageSize, entries_per_table, entry_index, offset_bits, prefix, table_bytes, top_level,
}

// The root is the first of the upper tables. Proofs also note the number of the entry that leads to
// each table, which shows that no two entries share one.
pub type Tree {
  pub readonly upper: List<Entry>,
  pub readonly leaves: List<Entry> = [],
  pub readonly table_count: Int = 1,
  pub readonly mappings: ProofOnly<List<Mapping>> = proof_only([]),  // in the order they came
  max_tables: Int,
  levels: List<Level> = [top_level],  // of the upper tables
  numbers: ProofOnly<List<Int>> = proof_only([0]),
  leaf_numbers: ProofOnly<List<Int>> = proof_only([]),
}
  claim @upper.size == 512 * @levels.size and @leaves.size == 512 * @leaf_numbers.size
  claim @numbers.size == @levels.size > 0 and @levels[0] == top_level and @numbers[0] == 0
  claim every at in 0..@upper.size {
    is_in_place(@upper[at], at, @levels, @numbers, @leaf_numbers)
  }
  claim every entry in @leaves { is_last_entry(entry, 1) }

// Where the tables lead an address.
pub spec fn Tree.destination(self, address: u64) -> Destination? {
  opaque
  at = @stop(address)
  if @upper[at].is_table() {
    destination_by(@leaves[below(@upper[at], address, 1)], 1, address)
  } else {
    destination_by(@upper[at], @level_at(at), address)
  }
}

// The tables lead every address just where these mappings do, with the same permissions and page
// size, and map no other. Nor does any address have two mappings, even two that agree.
pub spec fn Tree.holds(self, mappings: [Mapping]) -> Bool {
  opaque
  every address: u64 {
    @destination(address) == destination_of(mappings, address) and every j in 0..mappings.size {
      destination_in(mappings[j], address) is none
        or every i in 0..j { destination_in(mappings[i], address) is none }
    }
  }
}

pub spec fn Tree.is_right(self) -> Bool { @holds(@mappings) }

pub fn Tree.new(max_tables: Int) -> Tree {
  claim result.is_right() and result.mappings == []

  Tree { upper: List.filled(entries_per_table, Entry.absent()), max_tables }
}

// Returns none if it would have too many tables.
pub fn Tree.of(layer: Layer, max_tables: Int) -> Tree? {
  proved require every mapping in layer.mappings { is_whole(mapping) }
  claim if result is some(tree) { tree.is_right() and tree.mappings == layer.mappings }

  var tree = Tree(max_tables)
  if tree.add_all(layer.mappings) { tree } else { none }
}

// Returns false if an address is already mapped, or there would be too many tables. The tree is
// then of no more use.
pub fn Tree.add_all(edit self, mappings: [Mapping]) -> Bool {
  proved require @is_right(), every mapping in mappings { is_whole(mapping) }
  claim if result { @is_right() and @mappings == old @mappings + mappings }

  spec earlier = @mappings
  for n, mapping in mappings {
    invariant @holds(earlier + mappings[..n])

    is_added = if mapping.last - mapping.first < table_bytes {
      @add_small_page(mapping)
    } else {
      @add(mapping)
    }

    if not is_added { return false }
  }

  @mappings = proof_only(earlier + mappings)
  true
}

inline fn Tree.add_small_page(edit self, mapping: Mapping) -> Bool {
  proved require is_whole(mapping), mapping.last - mapping.first < table_bytes
  claim if result { has_added(old self, self, mapping, table_bytes) }

  @put(mapping.first, 1, Entry.to_page(mapping.target, mapping.permissions))
}

fn Tree.add(edit self, mapping: Mapping) -> Bool {
  proved require is_whole(mapping)
  claim if result {
    has_added(old self, self, mapping, mapping.last - mapping.first + 1)
  }

  level = mapping.page.level
  var address = mapping.first, left = Int((mapping.last - mapping.first) >> offset_bits(level)) + 1
  if left / entries_per_table > @max_tables { return false }

  loop {
    invariant left > 0 and address + bytes_in(left, level) == mapping.last + 1

    // The mapping's addresses below `address` are in the tree, and no others have changed.
    invariant has_added(old self, self, mapping, address - mapping.first)

    is_run = level == 1 and left >= entries_per_table and entry_index(address, 1) == 0
    if is_run and not @count_table() { return false }
    target = mapping.apply(address)
    prove offset(target, level) == 0
    (entry_level, entry) = if is_run {
      (Level(2), Entry.to_run(target, mapping.permissions))
    } else {
      (level, Entry.to_page(target, mapping.permissions))
    }

    spec before = self
    if not @put(address, entry_level, entry) { return false }
    proof next_page_is_added(old self, before, self, mapping, address, entry_level, entry)

    left -= if is_run { entries_per_table } else { 1 }
    if left == 0 { return true }
    address += u64(1) << offset_bits(entry_level)
  }
}

inline fn Tree.put(edit self, address: u64, level: Level, entry: Entry) -> Bool {
  proved require entry.is_page() and is_last_entry(entry, level)
  claim if result { has_put(old self, self, address, level, entry) }

  at = @make_path(address, level) else return false
  spec before = self
  if level == 1 {
    if @leaves[at] != Entry.absent() { return false }
    @leaves[at] = entry
    prove has_put(before, self, address, 1, entry) by { leaf_is_put(before, self, address, entry) }
  } else {
    if @upper[at] != Entry.absent() { return false }
    @upper[at] = entry
    proof large_page_is_put(before, self, address, level, entry)
  }

  true
}

fn Tree.count_table(edit self) -> Bool {
  claim has_same_destinations(old self, self)

  @table_count += 1
  @table_count <= @max_tables
}

// Adds any tables that are missing above an address's entry of this level, and returns its
// position.
inline fn Tree.make_path(edit self, address: u64, level: Level) -> Int? {
  claim has_same_destinations(old self, self)
  claim if result is some(found) { @leads_to(address, level, found) }

  var at = entry_index(address, top_level)
  for lower in reverse level..top_level {
    if not @upper[at].is_table() and not @add_table(at, lower, proof_only(address)) { return none }
    proof one_level_down(self, address, lower, at)
    at = position_below(@upper[at], address, lower)
  }

  at
}

fn Tree.add_table(edit self, parent: Int, level: Level, address: ProofOnly<u64>) -> Bool {
  proved require level < top_level and @leads_to(address, level + 1, parent)
  proved require not @upper[parent].is_table()
  claim has_same_destinations(old self, self)
  claim if result {
    @leads_to(address, level + 1, parent) and @upper[parent].is_table()
  }

  if @upper[parent].is_page() or not @count_table() { return false }
  spec before = self
  spec number = @number_at(parent)
  if level == 1 {
    link = Entry.to_table(8 * u64(@leaves.size))
    @leaves.grow_by(entries_per_table, Entry.absent())
    @leaf_numbers = proof_only(@leaf_numbers + [number])
    @upper[parent] = link
  } else {
    link = Entry.to_table(8 * u64(@upper.size))
    @upper.grow_by(entries_per_table, Entry.absent())
    @levels.push(level)
    @numbers = proof_only(@numbers + [number])
    @upper[parent] = link
  }

  proof empty_table_changes_nothing(before, self, parent)
  true
}

// Where an address's entry is, in the table of this level that `parent` leads to.
inline fn position_below(parent: Entry, address: u64, level: Level) -> Int {
  claim result == below(parent, address, level)

  Int(parent.address() / 8) + entry_index(address, level)
}

// Returns the position of the last upper entry that a walk reads, and the entry that it ends at.
pub fn Tree.walk(self, address: u64) -> (Int, Entry) {
  claim result.0 == @stop(address)
  claim result.1.permissions() == (@destination(address)?.permissions else 0)

  var at = entry_index(address, top_level)
  for level in reverse 2..top_level {
    if @upper[at].is_table() { at = position_below(@upper[at], address, level) }
  }

  last = @upper[at]
  if last.is_run() {
    target = last.address() + table_bytes * u64(entry_index(address, 1))
    return (at, Entry.to_page(target, last.permissions()))
  }

  (at, if last.is_table() { @leaves[position_below(last, address, 1)] } else { last })
}

// The page sizes that a layer is tried with: those given, or the largest that fit up to some size.
pub table Sizing | largest: PageSize? {
  given          | none
  up_to_4k       | :small
  up_to_2m       | :large
  up_to_1g       | :huge
}

pub fn Sizing.up_to(size: PageSize) -> Sizing { Sizing.all[size.level] }

// The level at which a walk ends with the pages as given, and the level of the largest page that
// could map the address, which is 0 if it isn't mapped.
pub data Landing { given: Level, largest: Int } where 0 <= largest <= 3

pub fn Landing.is_mapped(self) -> Bool { @largest > 0 and @given < top_level }

pub const landing_codes = 16

// In four bits, of which the low two are 0 for a hole.
pub fn Landing.code(self) -> u32 {
  claim result < landing_codes and Landing.of_code(result) == self

  u32(4 * (@given - 1) + @largest)
}

pub inline fn Landing.is_hole(code: u32) -> Bool { code % 4 == 0 }

pub fn Landing.of_code(code: u32) -> Landing {
  require code < landing_codes

  Landing { given: Int(code / 4) + 1, largest: Int(code % 4) }
}

// A hole has something else beside it whatever the page size, so it's always found at one level.
pub fn Landing.level(self, sizing: Sizing) -> Level {
  if sizing.largest is some(size) and @largest > 0 { min(@largest, size.level) } else { @given }
}

// The mappings allow one aligned page of this level around an address: it would lead each address
// in it to the place that it has now, with the same permissions.
pub spec fn could_be_page(mappings: [Mapping], address: u64, level: Int) -> Bool {
  opaque
  own = destination_of(mappings, address) else return false
  offset(own.address, level) == offset(address, level) and every other: u64 {
    if entry_number(other, level) == entry_number(address, level) {
      destination_of(mappings, other) is some(destination)
        and destination.permissions == own.permissions
        and destination.address - offset(other, level) == own.address - offset(address, level)
    }
  }
}

// The Landing is right for the address.
pub spec fn Tree.lands(self, address: u64, landing: Landing) -> Bool {
  at = @stop(address)
  entry = @upper[at]
  landing.given == (if entry.is_table() or entry.is_run() { 1 } else { @level_at(at) })
    and (landing.largest == 0) == (entry.word == 0)
    and if @destination(address) is some(destination) {
      destination.level == landing.given <= landing.largest
        and could_be_page(@mappings, address, landing.largest)
    } else {
      landing.largest <= 1
    }
}

// Whichever page size is tried, every address keeps its destination and its permissions.
pub proof fn sizing_keeps_destinations(tree: Tree, address: u64, landing: Landing, sizing: Sizing) {
  require tree.is_right() and tree.lands(address, landing)
  claim if destination_of(tree.mappings, address) is not none {
    could_be_page(tree.mappings, address, landing.level(sizing))
  }

  if destination_of(tree.mappings, address) is not none {
    page_can_be_split(tree.mappings, address, landing.largest, landing.level(sizing))
  }
}

pub spec fn Tree.has_landings(self, codes: [u32]) -> Bool {
  opaque
  codes.size == @upper.size and every at, code in codes { @is_code_of(at, code) }
}

// Returns a Landing's code for each upper entry.
pub fn Tree.landings(self) -> List<u32> {
  proved require @is_right()
  claim @has_landings(result)

  var codes = List<u32>()
  codes.reserve(@upper.size)
  for table, level in @levels {
    invariant codes.size == 512 * table and every at, code in codes { @is_code_of(at, code) }

    start = table * entries_per_table
    codes.append(if level == 2 { @level2_codes(start) } else { @upper_codes(start, level) })
  }

  codes
}

fn Tree.upper_codes(self, start: Int, level: Level) -> List<u32> {
  proved require @is_right() and @is_table_at(start, level) and level > 2
  claim result.size == 512 and every n, code in result { @is_code_of(start + n, code) }

  var codes = List<u32>()
  for at in start..start + entries_per_table {
    landing = Landing { given: level, largest: if @upper[at].is_page() { 3 } else { 0 } }
    proof upper_entry_lands(self, at, landing)
    codes.push(landing.code())
  }

  codes
}

fn Tree.level2_codes(self, start: Int) -> List<u32> {
  proved require @is_right() and @is_table_at(start, 2)
  claim result.size == 512 and every n, code in result { @is_code_of(start + n, code) }

  var pages = List<Entry>(), codes = List<u32>()
  for at in start..start + entries_per_table { pages.push(@as_large_page(at)) }

  whole = as_one_page(pages, 2)
  for n, page in pages {
    is_table = @upper[start + n].is_table() or @upper[start + n].is_run()
    largest = if whole.is_page() { 3 } else if page.is_page() { 2 } else { Int(is_table) }
    landing = Landing { given: if is_table { 1 } else { 2 }, largest }
    proof level2_entry_lands(self, start, n, pages, whole, landing)
    codes.push(landing.code())
  }

  codes
}

// Returns the 2M page that a level-2 entry is or could be, or else an absent entry.
fn Tree.as_large_page(self, at: Int) -> Entry {
  proved require 0 <= at < @upper.size and @level_at(at) == 2
  claim @acts_as(at, result)

  entry = @upper[at]
  if entry.is_table() {
    start = position_below(entry, 0, 1)
    return as_one_page(@leaves[start..start + entries_per_table], 1)
  }

  is_aligned = entry_index(entry.address(), 1) == 0
  if entry.is_page() and is_aligned {
    Entry.to_page(entry.address(), entry.permissions())
  } else {
    Entry.absent()
  }
}

// Returns the one page that could replace a table of this level, or else an absent entry.
fn as_one_page(entries: [Entry], level: Level) -> Entry {
  proved require level <= 2 and entries.size == 512
  claim if result.is_page() { are_parts_of(entries, level, result) }

  first = entries[0]
  if not first.is_page() or entry_index(first.address(), level) != 0 { return Entry.absent() }

  for n, entry in entries {
    address = first.address() + (u64(n) << offset_bits(level))
    if entry != Entry.to_page(address, first.permissions()) { return Entry.absent() }
  }

  first
}

// The addresses whose walks have the same last upper entry, of which `first` has the low 48 bits.
// They span 2M, 1G or 512G. If the entry leads to a level-1 table, the landing is that of the pages
// in it.
pub data Extent { position: Int, first: u64, end: u64, landing: Landing }

// The last extent ends here.
pub const extents_end: u64 = 1 << 48

// Returns the extent that an address is in.
pub fn Tree.extent(self, landings: [u32], address: u64) -> Extent {
  proved require @has_landings(landings) and address < extents_end
  claim result.position == @stop(address) and result.first <= address < result.end <= extents_end
  claim every other: u64 {
    if result.first <= low_bits(other) < result.end { @stop(other) == result.position }
  }

  claim every other: u64 {
    if @stop(other) == result.position { @lands(other, result.landing) }
  }

  position = @walk(address).0
  level = @levels[position / entries_per_table]
  first = prefix(address, level) << offset_bits(level)
  end = first + (u64(1) << offset_bits(level))
  prove every other: u64 {
    if first <= low_bits(other) < end { @stop(other) == position }
  } by {
    same_stop(self, address, other)
  }

  Extent { position, first, end, landing: Landing.of_code(landings[position]) }
}

// Visits the extents in order.
pub fn Tree.each_extent(self, visit: fn(Extent)) {
  proved require @is_right()

  landings = @landings()
  var next: u64 = 0
  while next < extents_end {
    extent = @extent(landings, next)
    visit(extent)
    next = extent.end
  }
}

// Numbers the tables that a layer would have with one sizing, without building them. They come in
// the order that rising addresses first need them.
pub type Numbering {
  pub readonly count: Int = 1,
  pub readonly path: [Int; 4] = [0; 4],  // the newest table of each level, from level 1 up
  prefixes: [u64; 3] = [u64.max_value(); 3],
}

pub fn Numbering.new() -> Numbering { Numbering {} }

// Moves on to an address whose walk ends at this level.
pub fn Numbering.enter(edit self, address: u64, last_level: Level) {
  for level in reverse last_level..top_level {
    above = prefix(address, level + 1)
    if @prefixes[level - 1] == above { continue }
    (@prefixes[level - 1], @path[level - 1]) = (above, @count)
    @count += 1
  }
}

// How many tables each sizing needs, by its position.
pub fn Tree.table_counts(self) -> [Int; 4] {
  proved require @is_right()

  var numberings = [Numbering {}; 4]
  @each_extent(extent => {
    for sizing in Sizing.all {
      level = extent.landing.level(sizing)
      edit numbering = numberings[Int(sizing)]
      numbering.enter(extent.first, level)
      if extent.landing.given == 3 and level == 1 { numbering.count += entries_per_table - 1 }
    }
  })

  var counts = [0; 4]
  for at, numbering in numberings { counts[at] = numbering.count }
  counts
}
