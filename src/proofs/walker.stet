// Why a walk gives what the mappings say, and no shortcut adds a read.
part of walker

// The page leads every address that it has just where the mappings do.
spec fn is_true_page(page: Page, mappings: [Mapping], number: Int) -> Bool {
  opaque
  level = page.size.level
  offset(page.start, level) == 0 and every address: u64 {
    if entry_number(address, level) == number {
      destination_of(mappings, address) is some(destination)
        and destination.address == page.start + offset(address, level)
        and destination.permissions == page.permissions
    }
  }
}

spec fn is_page_for(found: Page?, mappings: [Mapping], address: u64) -> Bool {
  claim if result and found is some(page) {
    offset(page.start, page.size.level) == 0
      and destination_of(mappings, address) is some(destination)
      and destination.address == page.start + offset(address, page.size.level)
      and destination.permissions == page.permissions
  }

  page = found else return destination_of(mappings, address) is none
  is_true_page(page, mappings, entry_number(address, page.size.level))
}

proof fn last_entry_is_right(
  page: Page?,
  entry: Entry,
  level: Level,
  mappings: [Mapping],
  address: u64,
) {
  require ends_right(entry, level, entry_number(address, level), mappings)
  require if page is some(found) {
    entry.is_page()
      and found.size.level == level
      and found.start == entry.address()
      and found.permissions == entry.permissions()
  } else {
    not entry.is_page()
  }

  claim is_page_for(page, mappings, address)
}

// The TLB's page leads an address where both layers do, and allows what both allow.
spec fn is_true_translation(page: Page, memory: Memory, address: u64) -> Bool {
  opaque
  offset(page.start, page.size.level) == 0
    and guest_destination(memory.guest.tables.mappings, address) is some(in_guest)
    and destination_of(memory.host.tables.mappings, in_guest.address) is some(in_host)
    and in_host.address == page.start + offset(address, page.size.level)
    and page.permissions == in_guest.permissions & in_host.permissions
}

spec fn has_true_translations(tlb: Store<Page>, memory: Memory) -> Bool {
  every address: u64 {
    every level in 1..=top_level {
      if tlb.get(address, level) is some(hit) { is_true_translation(hit, memory, address) }
    }
  }
}

spec fn has_true_pages(nested_tlb: Store<Page>, memory: Memory) -> Bool {
  every address: u64 {
    every level in 1..=top_level {
      if nested_tlb.get(address, level) is some(page) {
        is_page_for(page, memory.host.tables.mappings, address)
      }
    }
  }
}

spec fn has_true_guest_tables(walk_cache: Store<u64>, memory: Memory) -> Bool {
  every address: u64 {
    every level in 2..=top_level {
      if walk_cache.get(address, level) is some(table) {
        memory.guest.place_for(address, level - 1) == table
      }
    }
  }
}

spec fn has_true_host_tables(walk_cache: Store<u64>, memory: Memory) -> Bool {
  every address: u64 {
    every level in 2..=top_level {
      if walk_cache.get(address, level) is some(table) {
        memory.host.tables.home_for(address, level - 1) == table
      }
    }
  }
}

// Addresses that a store takes for the same entry have the same table below it.
proof fn neighbors_are_alike(all: Tables, address: u64, level: Level) {
  claim every other: u64 {
    if paging.prefix(other, level) == paging.prefix(address, level) {
      entry_number(other, level) == entry_number(address, level)
        and (level == 1 or all.table_for(other, level - 1) == all.table_for(address, level - 1))
    }
  } by {
    prove entry_number(other, level) == entry_number(address, level) by { cases level }
    if level > 1 {
      tables.neighbors_share_tables(all, address, other, level - 1)
    }
  }
}

proof fn hit_is_right(memory: Memory, page: Page, access: Access) {
  require is_true_translation(page, memory, access.address), allows(page.permissions, access.kind)
  claim outcome_of(memory.guest.tables.mappings, memory.host.tables.mappings, access)
    == :reached(page.apply(access.address))
}

// Addresses in the same page of some level are as far apart in any larger page.
proof fn same_smaller_page(address: u64, other: u64, level: Int, larger: Int) {
  require 1 <= level <= larger <= 3,
    address - offset(address, level) == other - offset(other, level)
  claim entry_number(address, larger) == entry_number(other, larger)
  claim offset(other, larger) - offset(address, larger) == other - address

  claim paging.is_canonical(address) == paging.is_canonical(other)
}

proof fn offset_is_kept(start: u64, address: u64, result_address: u64, level: Int, larger: Int) {
  require 1 <= level <= larger <= 3,
    offset(start, larger) == 0,
    result_address == start + offset(address, larger)
  claim offset(result_address, level) == offset(address, level)
}

proof fn overlap_is_true(memory: Memory, address: u64, guest: Page, host: Page, page: Page) {
  spec level = page.size.level
  spec physical = guest.apply(address)

  require paging.is_canonical(address), is_page_for(guest, memory.guest.tables.mappings, address)
  require is_page_for(host, memory.host.tables.mappings, physical),
    page == overlap(guest, host, host.apply(physical))

  claim every other: u64 {
    if paging.prefix(other, level) == paging.prefix(address, level) {
      is_true_translation(page, memory, other)
    }
  } by {
    same_smaller_page(address, other, level, guest.size.level)
    moved = guest.apply(other)
    offset_is_kept(guest.start, other, moved, level, guest.size.level)
    same_smaller_page(physical, moved, level, host.size.level)
    offset_is_kept(host.start, physical, host.apply(physical), level, host.size.level)
  }
}

// The walk has found the right page, or stands at a table that a full walk reads too.
spec fn is_guest_progress(walk: Progress, memory: Memory, address: u64) -> Bool {
  if walk.level == finished {
    return is_page_for(walk.page, memory.guest.tables.mappings, address)
  }

  1 <= walk.level <= top_level and memory.guest.place_for(address, walk.level) == walk.table
}

spec fn is_host_progress(walk: Progress, memory: Memory, address: u64) -> Bool {
  if walk.level == finished {
    return is_page_for(walk.page, memory.host.tables.mappings, address)
  }

  1 <= walk.level <= top_level and memory.host.tables.home_for(address, walk.level) == walk.table
}

// It has made no more of these reads than `full`, and just that many if it has no shortcuts.
spec fn Walker.has_read(self, before: Walker, purpose: Purpose, level: Level, full: Int) -> Bool {
  made = @reads.of(purpose, level) - before.reads.of(purpose, level)
  0 <= made <= full and (made == full or not before.has_no_shortcuts())
}

spec fn Walker.has_walked_host(
  self,
  before: Walker,
  memory: Memory,
  address: u64,
  purpose: Purpose,
) -> Bool {
  every other: Purpose {
    every level: Level {
      @has_read(
        before,
        other,
        level,
        if other == purpose { host_reads(memory, address, level) } else { 0 },
      )
    }
  }
}

// What a full walk has still to read from here.
spec fn host_reads_left(walk: Progress, memory: Memory, address: u64, level: Level) -> Int {
  if level <= walk.level { host_reads(memory, address, level) } else { 0 }
}

spec fn guest_reads_left(
  walk: Progress,
  memory: Memory,
  address: u64,
  purpose: Purpose,
  level: Level,
) -> Int {
  Int(purpose is :guest_entry and level == walk.level)
    + reads_from(memory, address, walk.level - 1, purpose, level)
}

proof fn no_reads_below(memory: Memory, address: u64, first_level: Int) {
  require 0 <= first_level <= top_level
  require first_level == 0 or memory.guest.tables.table_for(address, first_level) is none
  claim every purpose: Purpose {
    every level: Level {
      reads_from(memory, address, first_level, purpose, level) == 0
    }
  }

  if first_level > 0 { no_reads_below(memory, address, first_level - 1) }
}

proof fn resuming_saves_reads(memory: Memory, address: u64, walk: Progress) {
  require is_guest_progress(walk, memory, address), walk.level != finished
  claim every purpose: Purpose {
    every level: Level {
      guest_reads_left(walk, memory, address, purpose, level)
        <= reads_from(memory, address, top_level, purpose, level)
    }
  }
}
