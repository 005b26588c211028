// Both layers' tables, with the upper part of every two-dimensional walk made ahead of time.
//
// Mappings never change, so all the addresses in one extent of the guest pass through the same
// tables, which the host finds in the same way. That's their route. An access then only has to walk
// to its own entry in each layer.
import ./destinations { all_suit, entry_number, low_bits, destination_of }
import ./layers { Layers }
import ./memory { BuildError }
import ./paging { Level, PageSize, allows, entries_per_table, offset_bits, table_bytes }
import ./tables
import ./tree { Extent, Landing, Numbering, Sizing, Tree, extents_end }

// A guest table's guest-physical page, and how the host maps that.
pub data Home { page: u64, landing: Landing } where page < 1 << 36

// `tables` has the numbers of a route's tables for each sizing, from level 1 up. Those below the
// level where that sizing's walk ends mean nothing.
pub data Route { landing: Landing?, tables: [[Int; 4]; 4] }

// An address that isn't canonical has no landing, since it's refused before any table is read.
pub const no_route = 0

// How many tables each sizing of a layer needs, or none if it can't be tried.
pub type TableCounts = [Int?; 4]

pub type Machine {
  pub readonly guest: Tree,
  pub readonly host: Tree,
  pub readonly guest_counts: TableCounts,
  pub readonly host_counts: TableCounts,
  pub readonly left_out: List<Text>,
  pub readonly homes: List<Home>,  // by a table's number, whatever the sizing
  pub readonly routes: List<Route>,
  pub readonly route_at: List<u32>,    // for each of the guest's upper entries
  pub readonly landing_at: List<u32>,  // a Landing's code, for each of the host's
}
  claim @guest.is_right() and @host.is_right() and all_suit(@guest.mappings, @host.mappings)
  claim every home in @homes { is_home(@host, home) }
  claim @host.has_landings(@landing_at) and @routes.size <= u32.max_value()
  claim @route_at.size == @guest.upper.size
    and @routes.first() is some(first)
    and first.landing is none
  claim every address: u64 {
    has_route(@guest, @routes, @route_at, splits_huge_pages(@guest_counts), address)
  }

// The host lets the guest read the page, so a walk never faults on its way to a guest table.
spec fn is_home(host: Tree, home: Home) -> Bool {
  address = home.page * table_bytes
  host.lands(address, home.landing)
    and destination_of(host.mappings, address) is some(destination)
    and allows(destination.permissions, :read)
}

pub spec fn route_number(guest: Tree, route_at: [u32], is_split: Bool, address: u64) -> Int {
  at = guest.stop(address)
  is_huge = guest.level_at(at) == 3 and guest.upper[at].is_page()
  (route_at.get(at) else 0) + if is_split and is_huge { entry_number(address, 2) % 512 } else { 0 }
}

// The address's route has its Landing.
spec fn has_route(
  guest: Tree,
  routes: [Route],
  route_at: [u32],
  is_split: Bool,
  address: u64,
) -> Bool {
  routes.get(route_number(guest, route_at, is_split, address)) is some(route)
    and route.landing is some(landing)
    and guest.lands(address, landing)
}

pub spec fn Machine.route_for(self, address: u64) -> Int {
  claim 0 <= result < @routes.size
  claim if paging.is_canonical(address) {
    @routes[result].landing is some(landing) and @guest.lands(address, landing)
  } else {
    @routes[result].landing is none
  }

  if not paging.is_canonical(address) { return no_route }
  route_number(@guest, @route_at, @splits_huge_pages(), address)
}

// It's a failure if the guest's tables have no room as given. Other sizings are just left out.
pub fn Machine.new(take guest: Tree, take host: Tree, start: u64?, max_tables: Int) -> Machine
    fails BuildError {
  proved require guest.is_right() and host.is_right() and all_suit(guest.mappings, host.mappings)
  claim if succeeds {
    result.guest.mappings == guest.mappings and result.host.mappings == host.mappings
  }

  if start is some(address) and not allows(host.walk(address).1.permissions(), :read) {
    fail :start_unreadable(address)
  }

  needed = guest.table_counts()
  homes = find_homes(host, start else 0, needed.filter(count => count <= max_tables).max() else 0)
  if homes.size < guest.table_count { fail :no_room(guest.table_count, homes.size) }

  var left_out = List<Text>()
  guest_counts = counts_that_fit("guest", needed, max_tables, homes.size, edit left_out)
  host_counts = counts_that_fit("host", host.table_counts(), max_tables, max_tables, edit left_out)
  (routes, route_at) = find_routes(guest, guest_counts)
  landing_at = host.landings()
  Machine { guest, host, guest_counts, host_counts, left_out, homes, routes, route_at, landing_at }
}

fn counts_that_fit(
  side: Str,
  needed: [Int; 4],
  max_tables: Int,
  room: Int,
  edit left_out: List<Text>,
) -> TableCounts {
  var counts: TableCounts = [needed[Int(Sizing.given)], none, none, none]
  for size in PageSize.all {
    count = needed[Int(Sizing.up_to(size))]
    if count <= room {
      counts[Int(Sizing.up_to(size))] = count
    } else {
      error: BuildError = if count > max_tables {
        :too_many_tables(count)
      } else {
        :no_room(count, room)
      }

      left_out.push("{side} pages up to {size.label}: {error}")
    }
  }

  counts
}

// The lowest pages that the host maps as readable, from `start` up. There may be too few.
fn find_homes(host: Tree, start: u64, needed: Int) -> List<Home> {
  proved require host.is_right()
  claim every home in result { is_home(host, home) }

  var homes = List<Home>(), frames = Set<u64>(), address = start.round_up(table_bytes)
  landings = host.landings()
  while address < extents_end and homes.size < needed {
    invariant address % table_bytes == 0 and every home in homes { is_home(host, home) }

    landing = host.extent(landings, address).landing
    page_bytes = u64(1) << offset_bits(landing.given)
    entry = host.walk(address).1
    if not allows(entry.permissions(), :read) {
      address = address.round_down(page_bytes) + page_bytes
      continue
    }

    // The host may map two pages to one frame, which can only hold one table.
    frame = entry.address() + address % page_bytes
    if not frames.has(frame) {
      frames.add(frame)
      proof tree.destination_is_held(host, address)
      homes.push(Home { page: address / table_bytes, landing })
    }

    address += table_bytes
  }

  homes
}

// How many tables both layers have with these sizings, or none if they can't be tried.
pub fn Machine.table_count(self, guest: Sizing, host: Sizing) -> Int? {
  (try @guest_counts[Int(guest)]) + (try @host_counts[Int(host)])
}

pub fn Machine.can_try(self, guest: Sizing, host: Sizing) -> Bool {
  @guest_counts[Int(guest)] is not none and @host_counts[Int(host)] is not none
}

// Whether the host maps a page whose number may not fit in a 32-bit tag.
pub fn Machine.has_wide_pages(self) -> Bool {
  claim every address: u64 {
    result or destination_of(@host.mappings, address) is none or low_bits(address) < 1 << 43
  }

  is_wide =
    @host.upper[paging.entry_index(1 << 43, 4)..entries_per_table].any(entry => entry.is_table())
  prove every address: u64 {
    is_wide or destination_of(@host.mappings, address) is none or low_bits(address) < 1 << 43
  } by {
    unfold @host.destination(address)
  }

  is_wide
}

// Whether each 2M of a 1G page has a route of its own, as it has its own table with 4K pages. The
// entry then notes the first of the 512.
fn splits_huge_pages(counts: TableCounts) -> Bool { counts[Int(Sizing.up_to_4k)] is not none }

pub fn Machine.splits_huge_pages(self) -> Bool { splits_huge_pages(@guest_counts) }

// Returns the routes, and the number of one for each upper entry.
fn find_routes(guest: Tree, counts: TableCounts) -> (List<Route>, List<u32>) {
  proved require guest.is_right()
  claim result.0.size <= u32.max_value()
  claim result.1.size == guest.upper.size
    and result.0.first() is some(first)
    and first.landing is none
  claim every address: u64 {
    has_route(guest, result.0, result.1, splits_huge_pages(counts), address)
  }

  var routes: List<Route> = [Route { landing: none, tables: [[0; 4]; 4] }]
  var route_at = List.filled(guest.upper.size, u32(0)), numberings = [Numbering.new(); 4]
  var next: u64 = 0
  landings = guest.landings()
  while next < extents_end {
    // The extents come in order of address, so all below this one have their routes.
    invariant every address: u64 {
      if low_bits(address) < next {
        has_route(guest, routes, route_at, splits_huge_pages(counts), address)
      }
    }

    extent = guest.extent(landings, next)
    is_split = extent.landing == Landing { given: 3, largest: 3 } and splits_huge_pages(counts)
    count = if is_split { entries_per_table } else { 1 }
    route_at[extent.position] = add_routes(extent, count, counts, edit numberings, edit routes)
    prove every address: u64 {
      if low_bits(address) < extent.end {
        has_route(guest, routes, route_at, splits_huge_pages(counts), address)
      }
    } by {
      if guest.stop(address) == extent.position {
        prove guest.lands(address, extent.landing)
        prove 0
          <= route_number(guest, route_at, splits_huge_pages(counts), address)
            - route_at[extent.position]
          < count
      }
    }

    next = extent.end
  }

  (routes, route_at)
}

// Returns the number of the extent's first route, which it may share with the extent before.
fn add_routes(
  extent: Extent,
  count: Int,
  counts: TableCounts,
  edit numberings: [Numbering; 4],
  edit routes: List<Route>,
) -> u32 {
  require count > 0
  claim (old routes).is_prefix_of(routes) and result + count == routes.size <= u32.max_value()
  claim every at in result..routes.size { routes[at].landing == extent.landing }

  for n in 0..count {
    invariant (old routes).is_prefix_of(routes) and n <= routes.size
    invariant every at in routes.size - n..routes.size { routes[at].landing == extent.landing }

    var route = Route { landing: extent.landing, tables: [[0; 4]; 4] }
    for sizing in Sizing.all {
      if counts[Int(sizing)] is none { continue }
      edit numbering = numberings[Int(sizing)]
      numbering.enter(extent.first + (u64(n) << offset_bits(2)), extent.landing.level(sizing))
      route.tables[Int(sizing)] = numbering.path
    }

    if n > 0 or routes.last() != route { routes.push(route) }
  }

  u32(routes.size) - u32(count)
}

// The same as `home`, for claims, which need a value for any route.
pub spec fn Machine.home_for(self, route: Route, sizing: Sizing, level: Level) -> Home? {
  if @guest_counts[Int(sizing)] is none or level < (try route.landing).level(sizing) { return none }
  @homes.get(route.tables[Int(sizing)][level - 1])
}

// The home of the table that a route reads at this level, if it reads one.
pub fn Machine.home(self, route: Route, sizing: Sizing, level: Level) -> Home? {
  claim result == @home_for(route, sizing, level)

  if @guest_counts[Int(sizing)] is none or level < (try route.landing).level(sizing) { return none }
  @homes[route.tables[Int(sizing)][level - 1]]
}

// The error is that of the first thing that's wrong, in the order that --each would find them.
pub fn Machine.of(layers: Layers, max_tables: Int) -> Machine fails BuildError {
  claim if succeeds {
    result.guest.mappings == layers.guest.mappings and result.host.mappings == layers.host.mappings
  }

  if max(tables.count(layers.guest), tables.count(layers.host)) > max_tables {
    memory.check_room(layers, max_tables)  // This fails, perhaps for lack of room.
  }

  guest = Tree.of(layers.guest, max_tables) else panic("its tables were counted")
  host = Tree.of(layers.host, max_tables) else panic("its tables were counted")
  Machine(guest, host, layers.tables_start, max_tables)
}
