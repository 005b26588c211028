// The two-dimensional walk. Each of the guest's tables is found by a walk of the host's, and so is
// the data, which makes 24 reads if both layers have 4K pages and no shortcut helps.
part proofs/walker

import ./destinations { entry_number, guest_destination, offset, outcome_of, destination_of }
import ./entry { Entry }
import ./mappings { Mapping }
import ./memory { Memory, host_root }
import ./paging { Access, Level, Outcome, PageSize, Permissions, allows, entry_index, top_level }
import ./reads { Purpose, Reads }
import ./shortcuts { Shortcuts }
import ./store { Store }
import ./tables { Tables, ends_right }

// Nothing flushes the stores, so a Walker has to be given the same Memory each time.
pub type Walker {
  pub readonly reads: Reads,
  tlb: Store<Page>,
  guest_walk: Store<u64>,  // Both walk caches hold the host-physical addresses of tables.
  nested_tlb: Store<Page>,
  host_walk: Store<u64>,
}

// Whatever its stores hold is true of this memory.
pub spec fn Walker.is_true_to(self, memory: Memory) -> Bool {
  memory.guest.host == memory.host.tables.mappings
    and has_true_translations(@tlb, memory)
    and has_true_guest_tables(@guest_walk, memory)
    and has_true_pages(@nested_tlb, memory)
    and has_true_host_tables(@host_walk, memory)
}

pub spec fn Walker.has_no_shortcuts(self) -> Bool {
  @tlb.is_off() and @guest_walk.is_off() and @nested_tlb.is_off() and @host_walk.is_off()
}

// How many reads of one kind an access takes with no shortcuts. It reads each guest table on its
// way, and the host's tables on the way to each of those, and to the data if the guest allows it.
pub spec fn full_reads(memory: Memory, access: Access, purpose: Purpose, level: Level) -> Int {
  if not paging.is_canonical(access.address) { return 0 }
  if purpose is not :find_data {
    return reads_from(memory, access.address, top_level, purpose, level)
  }

  in_guest = destination_of(memory.guest.tables.mappings, access.address) else return 0
  if allows(in_guest.permissions, access.kind) {
    host_reads(memory, in_guest.address, level)
  } else {
    0
  }
}

spec fn host_reads(memory: Memory, address: u64, level: Level) -> Int {
  Int(memory.host.tables.table_for(address, level) is not none)
}

// Those for the guest's table of one level, if the walk gets so far.
spec fn table_reads(
  memory: Memory,
  address: u64,
  table_level: Level,
  purpose: Purpose,
  level: Level,
) -> Int {
  claim result >= 0

  home = memory.guest.tables.home_for(address, table_level) else return 0
  match purpose {
    :guest_entry => Int(level == table_level)
    :find_table => host_reads(memory, home, level)
    :find_data => 0
  }
}

// Those for its tables of some level and below.
spec fn reads_from(
  memory: Memory,
  address: u64,
  first_level: Int,
  purpose: Purpose,
  level: Level,
) -> Int {
  claim result >= 0

  if not 1 <= first_level <= top_level { return 0 }
  table_reads(memory, address, first_level, purpose, level)
    + reads_from(memory, address, first_level - 1, purpose, level)
}

pub fn Walker.new(shortcuts: Shortcuts) -> Walker {
  claim result.has_no_shortcuts() == (shortcuts == Shortcuts {})
  claim every memory: Memory {
    memory.guest.host != memory.host.tables.mappings or result.is_true_to(memory)
  }

  filler = Page { start: 0, size: :small, permissions: 0 }
  Walker {
    reads: Reads.new(),
    tlb: Store(shortcuts.tlb, filler),
    guest_walk: Store(shortcuts.guest_walk, u64(0)),
    nested_tlb: Store(shortcuts.nested_tlb, filler),
    host_walk: Store(shortcuts.host_walk, u64(0)),
  }
}

// Where a walk ended.
data Page { start: u64, size: PageSize, permissions: Permissions }

fn Page.apply(self, address: u64) -> u64 {
  claim if offset(@start, @size.level) == 0 { result == @start + offset(address, @size.level) }

  @start | (address & (@size.bytes - 1))
}

inline fn page_of(entry: Entry, level: Level) -> Page? {
  if not entry.is_page() { return none }
  Page { start: entry.address(), size: PageSize.all[level - 1], permissions: entry.permissions() }
}

// What the two pages have in common around one access, which is all that the TLB may remember.
fn overlap(guest: Page, host: Page, host_physical: u64) -> Page {
  claim result.size.level == min(guest.size.level, host.size.level)
  claim result.start == host_physical - offset(host_physical, result.size.level)

  claim result.permissions == guest.permissions & host.permissions

  size = if guest.size.level < host.size.level { guest.size } else { host.size }
  Page {
    start: host_physical & ~(size.bytes - 1),
    size,
    permissions: guest.permissions & host.permissions,
  }
}

pub fn Walker.translate(edit self, memory: Memory, access: Access) -> Outcome {
  proved require @is_true_to(memory)
  claim @is_true_to(memory) and @has_no_shortcuts() == (old self).has_no_shortcuts()

  // With any shortcuts, the result is the guest translation followed by the host translation.
  claim result == outcome_of(memory.guest.tables.mappings, memory.host.tables.mappings, access)

  // With none, it counts the reads of a full walk, and no shortcut adds to any count.
  claim every purpose: Purpose {
    every level: Level {
      @has_read(old self, purpose, level, full_reads(memory, access, purpose, level))
    }
  }

  // The TLB can't tell which layer forbids an access, so it leaves that to the walk.
  if find_page(@tlb, access.address) is some(hit) and allows(hit.permissions, access.kind) {
    proof hit_is_right(memory, hit, access)
    return :reached(hit.apply(access.address))
  }

  guest = @walk_guest(memory, access.address) else return :guest_fault(:unmapped)
  if not allows(guest.permissions, access.kind) { return :guest_fault(:denied) }
  guest_physical = guest.apply(access.address)

  host = @walk_host(memory, guest_physical, :find_data)
    else return :host_fault(:unmapped, guest_physical)
  if not allows(host.permissions, access.kind) { return :host_fault(:denied, guest_physical) }

  host_physical = host.apply(guest_physical)
  page = overlap(guest, host, host_physical)
  proof overlap_is_true(memory, access.address, guest, host, page)
  @tlb.put(access.address, page.size.level, page)
  prove has_true_translations(@tlb, memory)
  :reached(host_physical)
}

// How far one layer's walk has got: the table to read next, at its host-physical address, or the
// page that was found, if any.
data Progress { table: u64, level: Int, page: Page? = none }

const finished = 0

// Both walks spell out their four levels, because a loop isn't unrolled. This way each level has
// constant shifts, and branches of its own for the processor to predict.
inline fn Walker.walk_guest(edit self, memory: Memory, address: u64) -> Page? {
  proved require @is_true_to(memory)
  claim @is_true_to(memory) and @has_no_shortcuts() == (old self).has_no_shortcuts()
  claim if paging.is_canonical(address) {
    is_page_for(result, memory.guest.tables.mappings, address)
  } else {
    result is none
  }

  claim every purpose: Purpose {
    every level: Level {
      full = if paging.is_canonical(address) {
        reads_from(memory, address, top_level, purpose, level)
      } else {
        0
      }

      @has_read(old self, purpose, level, full)
    }
  }

  if not paging.is_canonical(address) { return none }

  var walk = @start_in_guest(memory, address)
  @guest_step(memory, address, 4, edit walk)
  @guest_step(memory, address, 3, edit walk)
  @guest_step(memory, address, 2, edit walk)
  @guest_step(memory, address, 1, edit walk)
  walk.page
}

inline fn Walker.start_in_guest(edit self, memory: Memory, address: u64) -> Progress {
  proved require @is_true_to(memory)
  claim @is_true_to(memory) and @has_no_shortcuts() == (old self).has_no_shortcuts()
  claim is_guest_progress(result, memory, address)
  claim every purpose: Purpose {
    every level: Level {
      @has_read(
        old self,
        purpose,
        level,
        reads_from(memory, address, top_level, purpose, level)
          - guest_reads_left(result, memory, address, purpose, level),
      )
    }
  }

  if resume(@guest_walk, address) is some(walk) {
    proof resuming_saves_reads(memory, address, walk)
    return walk
  }

  Progress { table: @find_guest_table(memory, memory.guest.root), level: top_level }
}

inline fn Walker.guest_step(
  edit self,
  memory: Memory,
  address: u64,
  level: Level,
  edit walk: Progress,
) {
  proved require @is_true_to(memory)
    and is_guest_progress(walk, memory, address)
    and walk.level <= level
  claim @is_true_to(memory) and @has_no_shortcuts() == (old self).has_no_shortcuts()
  claim is_guest_progress(walk, memory, address) and walk.level < level
  claim every purpose: Purpose {
    every counted: Level {
      @has_read(
        old self,
        purpose,
        counted,
        guest_reads_left(old walk, memory, address, purpose, counted)
          - guest_reads_left(walk, memory, address, purpose, counted),
      )
    }
  }

  if walk.level != level { return }

  @reads.add(:guest_entry, level, 1)
  entry = memory.guest.read(walk.table, entry_index(address, level))
  prove entry == memory.guest.tables.entry_for(address, level)
  proof tables.walk_goes_on(memory.guest.tables, address, level)
  if level > 1 and entry.is_table() {
    walk = Progress { table: @find_guest_table(memory, entry.address()), level: level - 1 }
    proof neighbors_are_alike(memory.guest.tables, address, level)
    @guest_walk.put(address, level, walk.table)
  } else {
    walk = Progress { table: 0, level: finished, page: page_of(entry, level) }
    proof no_reads_below(memory, address, level - 1)
  }
}

// Returns the host-physical address of a guest table.
inline fn Walker.find_guest_table(edit self, memory: Memory, guest_physical: u64) -> u64 {
  proved require @is_true_to(memory)
  claim @is_true_to(memory) and @has_no_shortcuts() == (old self).has_no_shortcuts()
  claim destination_of(memory.guest.host, guest_physical)?.address == result
  claim @has_walked_host(old self, memory, guest_physical, :find_table)

  page = @walk_host(memory, guest_physical, :find_table)
    else panic("the guest's tables are only put in pages that the host maps")
  page.apply(guest_physical)
}

inline fn Walker.walk_host(edit self, memory: Memory, address: u64, purpose: Purpose) -> Page? {
  proved require @is_true_to(memory)
  claim @is_true_to(memory) and @has_no_shortcuts() == (old self).has_no_shortcuts()
  claim is_page_for(result, memory.host.tables.mappings, address)
  claim @has_walked_host(old self, memory, address, purpose)

  if find_page(@nested_tlb, address) is some(page) { return page }

  var walk = resume(@host_walk, address) else Progress { table: host_root, level: top_level }
  @host_step(memory, address, purpose, 4, edit walk)
  @host_step(memory, address, purpose, 3, edit walk)
  @host_step(memory, address, purpose, 2, edit walk)
  @host_step(memory, address, purpose, 1, edit walk)
  walk.page
}

inline fn Walker.host_step(
  edit self,
  memory: Memory,
  address: u64,
  purpose: Purpose,
  level: Level,
  edit walk: Progress,
) {
  proved require @is_true_to(memory)
    and is_host_progress(walk, memory, address)
    and walk.level <= level
  claim @is_true_to(memory) and @has_no_shortcuts() == (old self).has_no_shortcuts()
  claim is_host_progress(walk, memory, address) and walk.level < level
  claim every other: Purpose {
    every counted: Level {
      @reads.of(other, counted) - (old @reads).of(other, counted)
        == if other == purpose {
          host_reads_left(old walk, memory, address, counted)
            - host_reads_left(walk, memory, address, counted)
        } else {
          0
        }
    }
  }

  if walk.level != level { return }

  @reads.add(purpose, level, 1)
  entry = memory.host.read(walk.table, entry_index(address, level))
  prove entry == memory.host.tables.entry_for(address, level)
  proof tables.walk_goes_on(memory.host.tables, address, level)
  proof tables.walk_starts_at_the_root(memory.host.tables, address)
  proof neighbors_are_alike(memory.host.tables, address, level)
  if level > 1 and entry.is_table() {
    walk = Progress { table: entry.address(), level: level - 1 }
    @host_walk.put(address, level, walk.table)
  } else {
    walk = Progress { table: 0, level: finished, page: page_of(entry, level) }
    proof last_entry_is_right(walk.page, entry, level, memory.host.tables.mappings, address)
    if walk.page is some(page) { @nested_tlb.put(address, level, page) }
    prove has_true_pages(@nested_tlb, memory)
  }
}

// A page's size isn't known until it's found, so a TLB is asked about each size.
inline fn find_page(tlb: Store<Page>, address: u64) -> Page? {
  tlb.get(address, 1) else tlb.get(address, 2) else tlb.get(address, 3)
}

// Starts from the lowest table on an address's path that a walk cache knows.
inline fn resume(walk_cache: Store<u64>, address: u64) -> Progress? {
  if walk_cache.get(address, 2) is some(table) { return Progress { table, level: 1 } }
  if walk_cache.get(address, 3) is some(table) { return Progress { table, level: 2 } }
  if walk_cache.get(address, 4) is some(table) { return Progress { table, level: 3 } }
  none
}
