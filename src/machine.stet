// Both layers' tables, with the upper part of every two-dimensional walk made ahead of time.
//
// Mappings never change, so all the addresses in one region of the guest pass through the same
// tables, which the host finds in the same way. That's their route. An access then only has to walk
// to its own entry in each layer.
import ./mapping_file { MappingFile }
import ./memory { BuildError, GuestTables }
import ./paging { Level, PageSize, allows, entries_per_table, offset_bits, table_bytes }
import ./tables
import ./tree { Landing, Numbering, Sizing, Tree }

// A guest table's guest-physical page, and how the host maps that.
pub data Home { page: u64, landing: Landing }

// `tables` has the numbers of a route's tables for each sizing, from level 1 up. Those below the
// level where that sizing's walk ends mean nothing.
pub data Route { landing: Landing?, tables: [[Int; 4]; 4] }

// An address that isn't canonical has no landing, since it's refused before any table is read.
pub const no_route = 0

// How many tables each sizing of a layer needs, or none if it can't be tried.
pub type TableCounts = [Int?; 4]

pub type Machine {
  pub readonly guest: Tree,
  pub readonly host: Tree,
  pub readonly guest_counts: TableCounts,
  pub readonly host_counts: TableCounts,
  pub readonly left_out: List<Text>,
  pub readonly homes: List<Home> = [],  // by a table's number, whatever the sizing
  pub readonly routes: List<Route> = [],
  pub readonly route_at: List<u32> = [],    // for each of the guest's upper entries
  pub readonly landing_at: List<u32> = [],  // a Landing's code, for each of the host's
}

// It's a failure if the guest's tables have no room as given. Other sizings are just left out.
pub fn Machine.new(take guest: Tree, take host: Tree, start: u64?, max_tables: Int) -> Machine
    fails BuildError {
  if start is some(address) and not allows(host.walk(address).1.permissions(), :read) {
    fail :start_unreadable(address)
  }

  needed = guest.table_counts()
  homes = find_homes(host, start else 0, needed.filter(count => count <= max_tables).max() else 0)
  if homes.size < guest.table_count { fail :no_room(guest.table_count, homes.size) }

  var left_out = List<Text>()
  guest_counts = counts_that_fit("guest", needed, max_tables, homes.size, edit left_out)
  host_counts = counts_that_fit("host", host.table_counts(), max_tables, max_tables, edit left_out)
  var machine = Machine { guest, host, guest_counts, host_counts, left_out, homes }
  machine.note_landings()
  machine.note_routes()
  machine
}

fn counts_that_fit(
  side: Str,
  needed: [Int; 4],
  max_tables: Int,
  room: Int,
  edit left_out: List<Text>,
) -> TableCounts {
  var counts: TableCounts = [needed[Int(Sizing.given)], none, none, none]
  for size in PageSize.all {
    count = needed[Int(Sizing.up_to(size))]
    if count <= room {
      counts[Int(Sizing.up_to(size))] = count
    } else {
      error: BuildError = if count > max_tables {
        :too_many_tables(count)
      } else {
        :no_room(count, room)
      }

      left_out.push("{side} pages up to {size.label}: {error}")
    }
  }

  counts
}

// The lowest pages that the host maps as readable, from `start` up. There may be too few.
fn find_homes(host: Tree, start: u64, needed: Int) -> List<Home> {
  var homes = List<Home>(), frames = Set<u64>()
  host.each_region(region => {
    if not region.landing.is_mapped() { return }
    end = region.first + (u64(1) << offset_bits(max(region.landing.given, 2)))
    page_bytes = u64(1) << offset_bits(region.landing.given)
    var address = max(region.first, start)
    while address < end and homes.size < needed {
      entry = host.walk(address).1
      if not allows(entry.permissions(), :read) {
        address = address.round_down(page_bytes) + page_bytes
        continue
      }

      // The host may map two pages to one frame, which can only hold one table.
      frame = entry.address() + address % page_bytes
      if not frames.has(frame) {
        frames.add(frame)
        homes.push(Home { page: address / table_bytes, landing: region.landing })
      }

      address += table_bytes
    }
  })

  homes
}

fn Machine.note_landings(edit self) {
  var codes = List.filled(@host.upper.size, u32(0))
  @host.each_region(region => { codes[region.position] = region.landing.code() })
  @landing_at = codes
}

// How many tables both layers have with these sizings, or none if they can't be tried.
pub fn Machine.table_count(self, guest: Sizing, host: Sizing) -> Int? {
  (try @guest_counts[Int(guest)]) + (try @host_counts[Int(host)])
}

pub fn Machine.can_try(self, guest: Sizing, host: Sizing) -> Bool {
  @table_count(guest, host) is not none
}

// Whether the host maps a page whose number may not fit in a 32-bit tag.
pub fn Machine.has_wide_pages(self) -> Bool {
  @host.upper[paging.entry_index(1 << 43, 4)..entries_per_table].any(entry => entry.is_table())
}

// Whether each 2M of a 1G page has a route of its own, as it has its own table with 4K pages. The
// entry then notes the first of the 512.
pub fn Machine.splits_huge_pages(self) -> Bool { @guest_counts[Int(Sizing.up_to_4k)] is not none }

fn Machine.note_routes(edit self) {
  var routes: List<Route> = [Route { landing: none, tables: [[0; 4]; 4] }]
  var route_at = List.filled(@guest.upper.size, u32(0)), numberings = [Numbering.new(); 4]
  @guest.each_region(region => {
    is_split = region.landing == Landing { given: 3, largest: 3 } and @splits_huge_pages()
    for n in 0..(if is_split { entries_per_table } else { 1 }) {
      var route = Route { landing: region.landing, tables: [[0; 4]; 4] }
      for sizing in Sizing.all {
        if @guest_counts[Int(sizing)] is none { continue }
        edit numbering = numberings[Int(sizing)]
        numbering.enter(region.first + (u64(n) << offset_bits(2)), region.landing.level(sizing))
        route.tables[Int(sizing)] = numbering.path
      }

      if routes.last() != route { routes.push(route) }
      if n == 0 { route_at[region.position] = u32(routes.size - 1) }
    }
  })

  (@routes, @route_at) = (routes, route_at)
}

// The home of the table that a route reads at this level, if it reads one.
pub fn Machine.home(self, route: Route, sizing: Sizing, level: Level) -> Home? {
  if @guest_counts[Int(sizing)] is none or level < (try route.landing).level(sizing) { return none }
  @homes[route.tables[Int(sizing)][level - 1]]
}

// The error is that of the first thing that's wrong, in the order that --each would find them.
pub fn Machine.of(file: MappingFile, max_tables: Int) -> Machine fails BuildError {
  guest_count = tables.count(file.guest)
  host_count = tables.count(file.host)
  if max(guest_count, host_count) > max_tables {
    _ = GuestTables.build(file.guest, file.host, file.tables_start, max_tables)
    fail :too_many_tables(host_count)
  }

  guest = Tree.of(file.guest, max_tables) else panic("its tables were counted")
  host = Tree.of(file.host, max_tables) else panic("its tables were counted")
  Machine(guest, host, file.tables_start, max_tables)
}
