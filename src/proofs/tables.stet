// Why the tables hold just what the mappings say.
part of tables

// A table's level, and the number of the entry that leads to it. Or the same for an entry itself.
spec data Place { level: Int, number: Int }

// Each table's place, and for each entry that leads to a table, which one that is.
spec data Notes { places: List<Place> = [], children: List<Int> = [] }

spec fn Notes.are_for(self, entries: [Entry]) -> Bool {
  entries.size == @children.size == 512 * @places.size
}

spec fn Notes.with_table(self, place: Place) -> Notes {
  Notes { places: @places + [place], children: @children + range_list(0, 512) }
}

spec fn Notes.with_child(self, at: Int, table: Int) -> Notes {
  if not 0 <= at < @children.size { return self }
  Notes { ..self, children: @children.with_item_at(at, table) }
}

spec fn is_right_for(
  entry: Entry,
  place: Place,
  child: Int,
  places: [Place],
  mappings: [Mapping],
  homes: [u64],
) -> Bool {
  if not entry.is_table() {
    return ends_right(entry, place.level, place.number, mappings)
  }

  place.level > 1
    and has_smaller_page(mappings, place.level, place.number)
    and homes.get(child) == entry.address()
    and places.get(child) == Place { level: place.level - 1, number: place.number }
}

spec fn is_right(entry: Entry, at: Int, notes: Notes, mappings: [Mapping], homes: [u64]) -> Bool {
  (some(table), some(child)) =
    (notes.places.get(at / 512), notes.children.get(at)) else return false
  place = Place { level: table.level, number: 512 * table.number + at % 512 }
  is_right_for(entry, place, child, notes.places, mappings, homes)
}

spec fn are_right(
  entries: [Entry],
  start: Int,
  notes: Notes,
  mappings: [Mapping],
  homes: [u64],
) -> Bool {
  notes.are_for(entries) and every at in max(start, 0)..entries.size {
    is_right(entries[at], at, notes, mappings, homes)
  }
}

// The table of this level that the entry with this number leads to.
spec fn Tables.table_under(self, number: Int, level: Level) -> Int? {
  decreases top_level - level
  claim if result is some(table) { @notes.places.get(table) == Place { level, number } }

  if level == top_level {
    return if number == 0 { 0 } else { none }
  }

  if number < 0 { return none }
  parent = try @table_under(number / 512, level + 1)
  at = 512 * parent + number % 512
  if @entries[at].is_table() { @notes.children[at] } else { none }
}

spec fn Builder.extends(self, before: Builder) -> Bool {
  @notes.are_for(@entries)
    and before.entries.is_prefix_of(@entries)
    and before.notes.places.is_prefix_of(@notes.places)
    and before.notes.children.is_prefix_of(@notes.children)
}

// The first few mappings end below this address.
spec fn has_passed(mappings: [Mapping], count: Int, address: Int) -> Bool {
  count <= mappings.size and every at in 0..count { low_bits(mappings[at].last) < address }
}

// The mapping has some of the addresses of the entry with this level and number.
spec fn touches(mapping: Mapping, level: Int, number: Int) -> Bool {
  entry_number(mapping.first, level) <= number <= entry_number(mapping.last, level)
}

// All of an entry's pages are too small for its level.
spec fn fit_below(mappings: [Mapping], level: Int, number: Int) -> Bool {
  every mapping in mappings {
    not touches(mapping, level, number) or mapping.page.level < level
  }
}

// A page that's large enough for an entry would fill it, and leave no room for a smaller one.
proof fn neighbors_fit_too(mappings: [Mapping], next: Int, level: Level, number: Int) {
  require are_in_order(mappings), 0 <= next < mappings.size
  require touches(mappings[next], level, number), mappings[next].page.level < level
  claim fit_below(mappings, level, number)
}

proof fn page_is_right(mappings: [Mapping], next: Int, level: Level, first: u64, page: Entry) {
  spec number = entry_number(first, level)
  spec mapping = mappings[next]

  require are_in_order(mappings), 0 <= next < mappings.size, first == bytes_in(number, level)
  require level == mapping.page.level, low_bits(mapping.first) <= first <= low_bits(mapping.last)
  require page.is_page(), page.permissions() == mapping.permissions
  require page.address() == mapping.target + (first - low_bits(mapping.first))

  claim ends_right(page, level, number, mappings)

  prove first + bytes_in(1, level) <= low_bits(mapping.last) + 1
  prove every address: u64 {
    if entry_number(address, level) == number {
      destination_of(mappings, address) is some(destination)
        and level == destination.level
        and page.permissions() == destination.permissions
        and page.address() + offset(address, level) == destination.address
    }
  } by {
    prove low_bits(address) == first + offset(address, level) < first + bytes_in(1, level)
  }
}
