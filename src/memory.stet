// Simulated host-physical memory. Only the frames that hold tables have any contents.
import ./destinations { are_in_order, entry_number, destination_of }
import ./entry { Entry }
import ./layers { Layers }
import ./mappings { Layer, Mapping }
import ./paging {
  Level, allows, entries_per_table, guest_physical_end, host_physical_end, table_bytes,
}
import ./syntax { address_text }
import ./tables { Tables }

// The host's tables lie just above all that a mapping can reach, with the root first.
pub const host_root = host_physical_end

pub type BuildError =
  | too_many_tables(needed: Int)
  | start_unreadable(start: u64)
  | no_room(needed: Int, found: Int)
  | no_room_to_move(count: Int, Space)

pub table Space  | label: Str       | end: u64 {
  guest_physical | "guest-physical" | guest_physical_end
  host_physical  | "host-physical"  | host_physical_end
}

BuildError is Shown {
  fn text(self) -> Text {
    match self {
      :too_many_tables(needed) => "one layer needs {needed} tables, which is over --max-tables"
      :start_unreadable(start) =>
        "the host doesn't let the guest read its tables at {address_text(start)}"
      :no_room(needed, found) => {
        pages = if needed == 1 { "page" } else { "pages" }
        "the guest's tables need {needed} {pages} that the host maps as readable, but have {found}"
      }
      :no_room_to_move(count, space) =>
        "no room for {count.with_noun("fresh 2M page")} above the {space.label} memory that's named"
    }
  }
}

pub type HostTables { pub readonly tables: Tables }
  claim every n, home in @tables.homes { home == host_root + table_bytes * n }

spec fn is_entry_of(index: Int, address: u64, level: Level) -> Bool {
  index == entry_number(address, level) % 512
}

pub fn HostTables.build(host: Layer, max_tables: Int) -> HostTables fails BuildError {
  proved require are_in_order(host.mappings)
  claim if succeeds { result.tables.mappings == host.mappings }

  homes = List.filled_by(count_tables(host, max_tables), n => host_root + u64(n) * table_bytes)
  HostTables { tables: tables.build(host, homes) }
}

// Reads one entry of the table at a host-physical address.
pub inline fn HostTables.read(self, table_address: u64, index: Int) -> Entry {
  claim every address: u64 {
    every level: Level {
      if @tables.home_for(address, level) == table_address and is_entry_of(index, address, level) {
        result == @tables.entry_for(address, level)
      }
    }
  }

  @tables.entries[Int((table_address - host_root) / 8) + index]
}

// The guest's tables refer to each other by guest-physical address, but are stored in whichever
// frames the host maps those to. That doesn't depend on the size of the host's pages.
pub type GuestTables {
  pub readonly root: u64,
  pub readonly tables: Tables,
  frames: Map<u64, Int>,  // the number of the table that each holds
  pub readonly host: ProofOnly<List<Mapping>>,
}
  claim @tables.homes.first() == @root and are_stored(@tables.homes, @frames, @host)

// Each table is in a page that the host lets the guest read, and has that page's frame to itself.
spec fn are_stored(homes: [u64], frames: Map<u64, Int>, host: [Mapping]) -> Bool {
  every n, home in homes {
    destination_of(host, home) is some(destination)
      and allows(destination.permissions, :read)
      and frames.get(destination.address / table_bytes) == n
  }
}

// The host-physical address of the guest's table of this level on an address's walk.
pub spec fn GuestTables.place_for(self, address: u64, level: Level) -> u64? {
  claim (result is none) == (@tables.table_for(address, level) is none)

  destination_of(@host, try @tables.home_for(address, level))?.address
}

pub fn GuestTables.build(guest: Layer, host: Layer, start: u64?, max_tables: Int) -> GuestTables
    fails BuildError {
  proved require are_in_order(guest.mappings) and are_in_order(host.mappings)
  claim if succeeds {
    result.tables.mappings == guest.mappings and result.host == host.mappings
  }

  (homes, frames) = find_homes(host, start, count_tables(guest, max_tables))
  GuestTables {
    root: homes[0],
    tables: tables.build(guest, homes),
    frames,
    host: proof_only(host.mappings),
  }
}

// Fails just as building the guest's tables and then the host's would.
pub fn check_room(layers: Layers, max_tables: Int) fails BuildError {
  _ = find_homes(layers.host, layers.tables_start, count_tables(layers.guest, max_tables))
  _ = count_tables(layers.host, max_tables)
}

// The guest's tables take the lowest pages that the host maps as readable, from `start` up.
fn find_homes(host: Layer, start: u64?, needed: Int) -> (List<u64>, Map<u64, Int>)
    fails BuildError {
  proved require are_in_order(host.mappings)
  claim if succeeds { are_stored(result.0, result.1, host.mappings) }

  if start is some(address) and not is_readable(host, address) { fail :start_unreadable(address) }

  var homes = List<u64>(), frames = Map<u64, Int>()
  for at, mapping in host.mappings {
    if not allows(mapping.permissions, :read) { continue }
    var page = max(mapping.first, start else 0)
    while page <= mapping.last and homes.size < needed {
      proof destinations.leads_by_its_own_mapping(host.mappings, at, page)

      // The host may map two pages to one frame, which can only hold one table.
      frame = mapping.apply(page) / table_bytes
      if not frames.has(frame) {
        frames[frame] = homes.size
        homes.push(page)
      }

      page += table_bytes
    }
  }

  if homes.size < needed { fail :no_room(needed, homes.size) }
  (homes, frames)
}

// Reads one entry of the table at a host-physical address.
pub inline fn GuestTables.read(self, table_address: u64, index: Int) -> Entry {
  claim every address: u64 {
    every level: Level {
      if @place_for(address, level) == table_address and is_entry_of(index, address, level) {
        result == @tables.entry_for(address, level)
      }
    }
  }

  number =
    @frames.get(table_address / table_bytes) else panic("a walk only reads frames that hold tables")
  @tables.entries[number * entries_per_table + index]
}

fn count_tables(layer: Layer, max_tables: Int) -> Int fails BuildError {
  needed = tables.count(layer)
  if needed > max_tables { fail :too_many_tables(needed) }
  needed
}

fn is_readable(host: Layer, address: u64) -> Bool {
  host.find(address) is some(mapping) and allows(mapping.permissions, :read)
}

// Any tables that were built for the same mappings go together, whatever their page sizes.
pub data Memory { guest: read GuestTables, host: read HostTables }
