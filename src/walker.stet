// The two-dimensional walk. Each of the guest's tables is found by a walk of the host's, and so is
// the data, which makes 24 reads if both layers have 4K pages.
import ./entry { Entry }
import ./memory { Memory, host_root }
import ./paging { Access, Level, Outcome, PageSize, Permissions, allows, entry_index, top_level }
import ./reads { Purpose, Reads }

pub type Walker { pub readonly reads: Reads }

pub fn Walker.new() -> Walker { Walker { reads: Reads.new() } }

// Where one layer's walk ended.
data Page { start: u64, size: PageSize, permissions: Permissions }

fn Page.apply(self, address: u64) -> u64 { @start | (address & (@size.bytes - 1)) }

fn page_of(entry: Entry, level: Level) -> Page? {
  if not entry.is_page() { return none }
  Page { start: entry.address(), size: PageSize.all[level - 1], permissions: entry.permissions() }
}

pub fn Walker.translate(edit self, memory: Memory, access: Access) -> Outcome {
  guest = @walk_guest(memory, access.address) else return :guest_fault(:unmapped)
  if not allows(guest.permissions, access.kind) { return :guest_fault(:denied) }
  guest_physical = guest.apply(access.address)

  host = @walk_host(memory, guest_physical, :find_data)
    else return :host_fault(:unmapped, guest_physical)
  if not allows(host.permissions, access.kind) { return :host_fault(:denied, guest_physical) }
  :reached(host.apply(guest_physical))
}

fn Walker.walk_guest(edit self, memory: Memory, address: u64) -> Page? {
  if not paging.is_canonical(address) { return none }

  var table = @find_guest_table(memory, memory.guest.root), level: Level = top_level
  loop {
    entry = @read(memory, table, address, level, :guest_entry)
    if not entry.is_table() { return page_of(entry, level) }
    table = @find_guest_table(memory, entry.address())
    level -= 1
  }
}

// Returns the host-physical address of a guest table.
fn Walker.find_guest_table(edit self, memory: Memory, guest_physical: u64) -> u64 {
  page = @walk_host(memory, guest_physical, :find_table)
    else panic("the guest's tables are only put in pages that the host maps")
  page.apply(guest_physical)
}

fn Walker.walk_host(edit self, memory: Memory, address: u64, purpose: Purpose) -> Page? {
  var table = host_root, level: Level = top_level
  loop {
    entry = @read(memory, table, address, level, purpose)
    if not entry.is_table() { return page_of(entry, level) }
    table = entry.address()
    level -= 1
  }
}

// Every read of memory goes through here, so that none is left uncounted.
inline fn Walker.read(
  edit self,
  memory: Memory,
  table: u64,
  address: u64,
  level: Level,
  purpose: Purpose,
) -> Entry {
  @reads.count(purpose, level)
  memory.read(table, entry_index(address, level))
}
