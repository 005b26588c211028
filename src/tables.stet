// Turns one layer's mappings into a tree of tables.
part proofs/tables

import ./destinations { are_in_order, bytes_in, entry_number, low_bits, offset, destination_of }
import ./entry { Entry }
import ./mappings { Layer, Mapping }
import ./paging { Level, entries_per_table, offset_bits, prefix, top_level }

// How many tables `build` makes. It takes no longer for a large mapping than for a small one.
pub fn count(layer: Layer) -> Int {
  var total = 1
  for level in 2..=top_level {
    // Each entry of this level that has smaller pages below it leads to one table.
    var previous: u64? = none
    for mapping in layer.mappings {
      if mapping.page.level >= level { continue }
      first = prefix(mapping.first, level)
      last = prefix(mapping.last, level)
      total += Int(last - first) + Int(previous != first)
      previous = last
    }
  }

  total
}

// The entries of all the tables, one table after another, starting with the root. Proofs also keep
// the mappings, each table's address, and what each entry is for.
pub type Tables {
  pub readonly entries: List<Entry>,
  pub readonly mappings: ProofOnly<List<Mapping>>,
  pub readonly homes: ProofOnly<List<u64>>,
  notes: ProofOnly<Notes>,
}
  claim are_right(@entries, 0, @notes, @mappings, @homes)
    and @notes.places.first() == Place { level: top_level, number: 0 }
  claim @notes.places.size <= @homes.size

// The number of the table of this level that a walk with no shortcuts reads, if it gets so far.
pub spec fn Tables.table_for(self, address: u64, level: Level) -> Int? {
  opaque

  claim if result is some(table) { 0 <= table < @homes.size and 512 * table < @entries.size }
  claim if level == top_level { result == 0 }

  @table_under(entry_number(address, level + 1), level)
}

pub spec fn Tables.home_for(self, address: u64, level: Level) -> u64? {
  @homes[try @table_for(address, level)]
}

pub spec fn Tables.entry_for(self, address: u64, level: Level) -> Entry {
  table = @table_for(address, level) else return Entry.absent()
  @entries[512 * table + entry_number(address, level) % 512]
}

// Each entry that a walk reads either has smaller pages below it and leads to its next table, or
// ends it just as the mappings say. So the mappings alone decide how long a walk is.
pub proof fn walk_goes_on(tables: Tables, address: u64, level: Level) {
  spec entry = tables.entry_for(address, level)

  require tables.table_for(address, level) is not none

  claim if entry.is_table() {
    level > 1
      and tables.home_for(address, level - 1) == entry.address()
      and has_smaller_page(tables.mappings, level, entry_number(address, level))
  } else {
    ends_right(entry, level, entry_number(address, level), tables.mappings)
      and (level == 1 or tables.table_for(address, level - 1) is none)
  }
}

// A walk only reads a table if it has read the one above.
pub proof fn walk_starts_at_the_root(tables: Tables, address: u64) {
  claim every level in 1..top_level {
    tables.table_for(address, level) is none or tables.table_for(address, level + 1) is not none
  }
}

pub proof fn neighbors_share_tables(tables: Tables, address: u64, other: u64, level: Level) {
  require entry_number(address, level + 1) == entry_number(other, level + 1)
  claim tables.table_for(address, level) == tables.table_for(other, level)
}

// Some of an entry's addresses are mapped with pages that are too small for its level.
spec fn has_smaller_page(mappings: [Mapping], level: Int, number: Int) -> Bool {
  any mapping in mappings {
    touches(mapping, level, number) and mapping.page.level < level
  }
}

// An entry that ends a walk does so for all of its addresses, just as the mappings say.
pub spec fn ends_right(entry: Entry, level: Int, number: Int, mappings: [Mapping]) -> Bool {
  opaque
  (not entry.is_page() or (level < top_level and offset(entry.address(), level) == 0))
    and every address: u64 {
      if entry_number(address, level) == number {
        if destination_of(mappings, address) is some(destination) {
          entry.is_page()
            and level == destination.level
            and entry.permissions() == destination.permissions
            and entry.address() + offset(address, level) == destination.address
        } else {
          not entry.is_page()
        }
      }
    }
}

// The nth table will be at homes[n], so that's the address by which its parent refers to it.
pub fn build(layer: Layer, homes: [u64]) -> Tables {
  require homes.size == count(layer)
  proved require are_in_order(layer.mappings)
  claim result.mappings == layer.mappings and result.homes == homes

  var builder = Builder {}
  builder.entries.reserve(homes.size * entries_per_table)
  _ = builder.add_table(layer.mappings, homes, top_level, 0)
  Tables {
    entries: builder.entries,
    mappings: proof_only(layer.mappings),
    homes: proof_only(homes),
    notes: builder.notes,
  }
}

// The mappings before `next` lie below the entry that's being made.
type Builder {
  entries: List<Entry> = [],
  next: Size = 0,
  notes: ProofOnly<Notes> = proof_only(Notes {}),
}

// Adds the table for the addresses from `first` up, and then those below it in order. Returns its
// own address.
fn Builder.add_table(
  edit self,
  mappings: [Mapping],
  homes: [u64],
  level: Level,
  first: u64,
) -> u64 {
  spec start = old @entries.size
  spec number = entry_number(first, level + 1)
  proved require are_in_order(mappings) and has_passed(mappings, @next, first)
  proved require first == bytes_in(512 * number, level) < 1 << 48 and @notes.are_for(@entries)
  proved require fit_below(mappings, level + 1, number)
  decreases level
  claim has_passed(mappings, @next, first + bytes_in(512, level))
  claim @extends(old self) and are_right(@entries, start, @notes, mappings, homes)
  claim @notes.places.size <= homes.size and homes.get(start / 512) == result
  claim @notes.places.get(start / 512) == Place { level, number }

  table = @entries.size / entries_per_table
  home = homes[table]
  @entries.grow_by(entries_per_table, Entry.absent())
  @notes = proof_only(@notes.with_table(Place { level, number }))
  for index in 0..entries_per_table {
    invariant @extends(old self) and @notes.places.get(table) == Place { level, number }

    // Of this table and the ones below it, only the entries that are still to be made can be wrong.
    invariant every at in start..@entries.size {
      start + index <= at < start + 512 or is_right(@entries[at], at, @notes, mappings, homes)
    }

    address = first + (u64(index) << offset_bits(level))
    spec before = self
    entry = @make_entry(mappings, homes, level, address)
    @entries[table * entries_per_table + index] = entry
    @notes = proof_only(@notes.with_child(start + index, before.notes.places.size))
  }

  home
}

// Returns the entry for the addresses from `first` up, having added any tables below it.
inline fn Builder.make_entry(
  edit self,
  mappings: [Mapping],
  homes: [u64],
  level: Level,
  first: u64,
) -> Entry {
  spec number = entry_number(first, level)
  proved require are_in_order(mappings) and has_passed(mappings, @next, first)
  proved require first == bytes_in(number, level)
    and @notes.are_for(@entries)
    and @notes.places.size <= homes.size
  proved require fit_below(mappings, level + 1, number / 512)
  decreases level
  claim has_passed(mappings, @next, first + bytes_in(1, level)) and @notes.places.size <= homes.size
  claim @extends(old self) and are_right(@entries, old @entries.size, @notes, mappings, homes)
  claim is_right_for(
    result,
    Place { level, number },
    old @notes.places.size,
    @notes.places,
    mappings,
    homes,
  )

  while @next < mappings.size and mappings[@next].last % table_reach < first { @next += 1 }

  end = first + (u64(1) << offset_bits(level))
  if @next == mappings.size or mappings[@next].first % table_reach >= end { return Entry.absent() }

  mapping = mappings[@next]
  if mapping.page.level < level {
    proof neighbors_fit_too(mappings, @next, level, number)
    return Entry.to_table(@add_table(mappings, homes, level - 1, first))
  }

  page = Entry.to_page(mapping.target + (first - mapping.first % table_reach), mapping.permissions)
  proof page_is_right(mappings, @next, level, first, page)
  page
}

// Tables only look at an address's bits below this.
const table_reach: u64 = 1 << 48
