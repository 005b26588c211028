// Turns one layer's mappings into a tree of tables.
import ./entry { Entry }
import ./mappings { Layer }
import ./paging { entries_per_table, entry_index, prefix, top_level }

// How many tables `build` makes. It takes no longer for a large mapping than for a small one.
pub fn count(layer: Layer) -> Int {
  var total = 1
  for level in 2..=top_level {
    // Each entry of this level that has smaller pages below it leads to one table.
    var previous: u64? = none
    for mapping in layer.mappings {
      if mapping.page.level >= level { continue }
      first = prefix(mapping.first, level)
      last = prefix(mapping.last, level)
      total += Int(last - first) + Int(previous != first)
      previous = last
    }
  }

  total
}

// Returns the entries of all the tables, one table after another, starting with the root. The nth
// table will be at homes[n], so that's the address by which its parent refers to it. Each
// mapping has to consist of whole, aligned pages, as those from a mapping file or a resize do.
pub fn build(layer: Layer, homes: [u64]) -> List<Entry> {
  require homes.size == count(layer)

  var entries = List.filled(homes.size * entries_per_table, Entry.absent())
  var made = 1

  // The pages come in order, so a table that's already there is always the newest of its level.
  var newest = [0; top_level + 1]
  for mapping in layer.mappings {
    page = mapping.page
    for number in 0..=Int((mapping.last - mapping.first) / page.bytes) {
      address = mapping.first + u64(number) * page.bytes
      for level in reverse page.level + 1..top_level + 1 {
        at = newest[level] * entries_per_table + entry_index(address, level)
        if not entries[at].is_table() {
          entries[at] = Entry.to_table(homes[made])
          newest[level - 1] = made
          made += 1
        }
      }

      at = newest[page.level] * entries_per_table + entry_index(address, page.level)
      entries[at] = Entry.to_page(mapping.apply(address), mapping.permissions)
    }
  }

  entries
}
