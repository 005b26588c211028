// The two-dimensional walk. Each of the guest's tables is found by a walk of the host's, and so is
// the data, which makes 24 reads if both layers have 4K pages and no shortcut helps.
import ./entry { Entry }
import ./findings { Sizes }
import ./memory { Memory, host_root }
import ./paging { Access, Level, Outcome, PageSize, Permissions, allows, entry_index, top_level }
import ./reads { Purpose, Reads }
import ./shortcuts { Shortcuts }
import ./store { Store }

// Nothing flushes the stores, so a Walker has to be given the same Memory each time.
pub type Walker {
  pub readonly reads: Reads,
  tlb: Store<Translation>,
  guest_walk: Store<u64>,  // Both walk caches hold the host-physical addresses of tables.
  nested_tlb: Store<Page>,
  host_walk: Store<u64>,
}

pub fn Walker.new(shortcuts: Shortcuts) -> Walker {
  filler = Page { start: 0, size: :small, permissions: 0 }
  Walker {
    reads: Reads.new(),
    tlb: Store(shortcuts.tlb, Translation {
      page: filler,
      sizes: Sizes { guest: :small, host: :small },
    }),
    guest_walk: Store(shortcuts.guest_walk, u64(0)),
    nested_tlb: Store(shortcuts.nested_tlb, filler),
    host_walk: Store(shortcuts.host_walk, u64(0)),
  }
}

// An access that faults has no sizes.
pub data Walk { outcome: Outcome, sizes: Sizes? = none }

data Translation { page: Page, sizes: Sizes }

// Where a walk ended.
data Page { start: u64, size: PageSize, permissions: Permissions }

fn Page.apply(self, address: u64) -> u64 { @start | (address & (@size.bytes - 1)) }

inline fn page_of(entry: Entry, level: Level) -> Page? {
  if not entry.is_page() { return none }
  Page { start: entry.address(), size: PageSize.all[level - 1], permissions: entry.permissions() }
}

// What the two pages have in common around one access, which is all that the TLB may remember.
fn overlap(guest: Page, host: Page, host_physical: u64) -> Page {
  size = if guest.size.level < host.size.level { guest.size } else { host.size }
  Page {
    start: host_physical & ~(size.bytes - 1),
    size,
    permissions: guest.permissions & host.permissions,
  }
}

pub fn Walker.translate(edit self, memory: Memory, access: Access) -> Walk {
  // The TLB can't tell which layer forbids an access, so it leaves that to the walk.
  if find_page(@tlb, access.address) is some(hit) and allows(hit.page.permissions, access.kind) {
    return Walk { outcome: :reached(hit.page.apply(access.address)), sizes: hit.sizes }
  }

  guest = @walk_guest(memory, access.address) else return Walk { outcome: :guest_fault(:unmapped) }
  if not allows(guest.permissions, access.kind) { return Walk { outcome: :guest_fault(:denied) } }
  guest_physical = guest.apply(access.address)

  host = @walk_host(memory, guest_physical, :find_data)
    else return Walk { outcome: :host_fault(:unmapped, guest_physical) }
  if not allows(host.permissions, access.kind) {
    return Walk { outcome: :host_fault(:denied, guest_physical) }
  }

  host_physical = host.apply(guest_physical)
  page = overlap(guest, host, host_physical)
  sizes = Sizes { guest: guest.size, host: host.size }
  @tlb.put(access.address, page.size.level, Translation { page, sizes })
  Walk { outcome: :reached(host_physical), sizes }
}

// How far one layer's walk has got: the table to read next, at its host-physical address, or the
// page that was found, if any.
data Progress { table: u64, level: Int, page: Page? = none }

const finished = 0

// Both walks spell out their four levels, because a loop isn't unrolled. This way each level has
// constant shifts, and branches of its own for the processor to predict.
inline fn Walker.walk_guest(edit self, memory: Memory, address: u64) -> Page? {
  if not paging.is_canonical(address) { return none }

  var walk = resume(@guest_walk, address)
    else Progress { table: @find_guest_table(memory, memory.guest.root), level: top_level }
  @guest_step(memory, address, 4, edit walk)
  @guest_step(memory, address, 3, edit walk)
  @guest_step(memory, address, 2, edit walk)
  @guest_step(memory, address, 1, edit walk)
  walk.page
}

inline fn Walker.guest_step(
  edit self,
  memory: Memory,
  address: u64,
  level: Level,
  edit walk: Progress,
) {
  if walk.level != level { return }

  @reads.add(:guest_entry, level, 1)
  entry = memory.guest.read(walk.table, entry_index(address, level))
  if level > 1 and entry.is_table() {
    walk = Progress { table: @find_guest_table(memory, entry.address()), level: level - 1 }
    @guest_walk.put(address, level, walk.table)
  } else {
    walk = Progress { table: 0, level: finished, page: page_of(entry, level) }
  }
}

// Returns the host-physical address of a guest table.
inline fn Walker.find_guest_table(edit self, memory: Memory, guest_physical: u64) -> u64 {
  page = @walk_host(memory, guest_physical, :find_table)
    else panic("the guest's tables are only put in pages that the host maps")
  page.apply(guest_physical)
}

inline fn Walker.walk_host(edit self, memory: Memory, address: u64, purpose: Purpose) -> Page? {
  if find_page(@nested_tlb, address) is some(page) { return page }

  var walk = resume(@host_walk, address) else Progress { table: host_root, level: top_level }
  @host_step(memory, address, purpose, 4, edit walk)
  @host_step(memory, address, purpose, 3, edit walk)
  @host_step(memory, address, purpose, 2, edit walk)
  @host_step(memory, address, purpose, 1, edit walk)
  walk.page
}

inline fn Walker.host_step(
  edit self,
  memory: Memory,
  address: u64,
  purpose: Purpose,
  level: Level,
  edit walk: Progress,
) {
  if walk.level != level { return }

  @reads.add(purpose, level, 1)
  entry = memory.host.read(walk.table, entry_index(address, level))
  if level > 1 and entry.is_table() {
    walk = Progress { table: entry.address(), level: level - 1 }
    @host_walk.put(address, level, walk.table)
  } else {
    walk = Progress { table: 0, level: finished, page: page_of(entry, level) }
    if walk.page is some(page) { @nested_tlb.put(address, level, page) }
  }
}

// A page's size isn't known until it's found, so a TLB is asked about each size.
inline fn find_page<T: Plain + Equal>(tlb: Store<T>, address: u64) -> T? {
  tlb.get(address, 1) else tlb.get(address, 2) else tlb.get(address, 3)
}

// Starts from the lowest table on an address's path that a walk cache knows.
inline fn resume(walk_cache: Store<u64>, address: u64) -> Progress? {
  if walk_cache.get(address, 2) is some(table) { return Progress { table, level: 1 } }
  if walk_cache.get(address, 3) is some(table) { return Progress { table, level: 2 } }
  if walk_cache.get(address, 4) is some(table) { return Progress { table, level: 3 } }
  none
}
