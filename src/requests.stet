// Lists the host walks that the resized lanes still need, in order.
//
// These lanes have every shortcut, so there's little more than one for each access. Lanes that need
// the same page share one request.
part proofs/requests

import masks
import cpu/simd
import cpu/simd512
import ./batch { block_size, width }
import ./classes { ending_of, landing_code }
import ./guest_stores { Asking, asks, asks_for_a_table }
import ./lanes { Lane, LaneSet, first_resized, has_lane, lane_count, resized_lanes }
import ./machine { Home, Machine, Route }
import ./paging { Level, PageSize, top_level }
import ./tree { Landing, Sizing, landing_codes }
import ./walks { Walks }

// A guest-physical page, the code of its Landing above that, and a LaneSet at the top.
pub type Request = u64

const landing_shift = 40
const lanes_shift = 48

inline fn request(page: u64, landing: u32, asking: LaneSet) -> Request {
  claim if page < 1 << landing_shift and landing < landing_codes {
    page_of(result) == page and landing_of(result) == landing and lanes_of(result) == asking
  } by bits

  page | (u64(landing) <<% landing_shift) | (u64(asking) << lanes_shift)
}

pub inline fn page_of(found: Request) -> u64 { found & ((1 << landing_shift) - 1) }
pub inline fn landing_of(found: Request) -> u32 { u32((found >> landing_shift) % landing_codes) }
pub inline fn lanes_of(found: Request) -> LaneSet { u16(found >> lanes_shift) }

inline fn only_for(found: Request, asking: LaneSet) -> Request {
  claim page_of(result) == page_of(found) and landing_of(result) == landing_of(found) by bits
  claim lanes_of(result) == lanes_of(found) & asking by bits

  found & request((1 << lanes_shift) - 1, 0, asking)
}

// The reads that a request costs one lane, if no store helps.
pub spec fn cost(found: Request, lane: Int, host: Sizing) -> Int {
  opaque

  claim 0 <= result <= 4

  if not 0 <= lane < lane_count or not has_lane(lanes_of(found), lane) { return 0 }
  walk_cost(Landing.of_code(landing_of(found)), host)
}

pub spec fn walk_cost(landing: Landing?, host: Sizing) -> Int {
  found = landing else return 0
  top_level + 1 - found.level(host)
}

pub spec fn total_cost(all: [Request], lane: Int, host: Sizing) -> Int {
  all.sum(found => cost(found, lane, host))
}

// For each route and each level from 1 up, a request for each home that its table has in some
// lanes. The rest have no lanes.
pub type Stops { by_route: List<[[Request; 3]; 4]>, first_level1: List<Request> }
  claim @first_level1.size == @by_route.size
  claim every n, stops in @by_route { @first_level1[n] == stops[0][0] }

// A route's stops cost a lane no more than the host's walks for that lane's own tables.
pub spec fn Stops.are_for(self, machine: Machine, all_lanes: [Lane]) -> Bool {
  @by_route.size == machine.routes.size and every n, route in machine.routes {
    every level in 1..=top_level {
      are_stops_of(@by_route[n][level - 1], machine, all_lanes, route, level, 3)
    }
  }
}

pub spec fn Stops.cost(self, route: u32, level: Level, lane: Int, host: Sizing) -> Int {
  claim result >= 0

  stops = @by_route.get(Int(route)) else return 0
  cost_of_three(stops[level - 1], lane, host)
}

pub fn Stops.new(machine: Machine, all_lanes: [Lane]) -> Stops {
  require all_lanes.size == lane_count
  claim result.are_for(machine, all_lanes)

  var lanes_by_size = [LaneSet(0); 3]
  for size in PageSize.all { lanes_by_size[Int(size)] = lanes_with(all_lanes, size) }
  the_lanes: ProofOnly<List<Lane>> = proof_only(all_lanes)
  by_route = machine.routes.map(route => stops_of(machine, route, lanes_by_size, the_lanes))
  Stops { first_level1: by_route.map(stops => stops[0][0]), by_route }
}

fn lanes_with(all_lanes: [Lane], size: PageSize) -> LaneSet {
  require all_lanes.size == lane_count
  claim are_lanes_with(result, all_lanes, size)

  masks.bitmask_x16(k => all_lanes[k].guest == Sizing.up_to(size))
}

fn stops_of(
  machine: Machine,
  route: Route,
  lanes_by_size: [LaneSet; 3],
  all_lanes: ProofOnly<List<Lane>>,
) -> [[Request; 3]; 4] {
  proved require every size: PageSize { are_lanes_with(lanes_by_size[Int(size)], all_lanes, size) }
  claim every level in 1..=top_level {
    are_stops_of(result[level - 1], machine, all_lanes, route, level, 3)
  }

  var stops = [[Request(0); 3]; 4]
  for level in 1..top_level + 1 {
    var found = [Request(0); 3]
    for n, size in PageSize.all {
      invariant are_stops_of(found, machine, all_lanes, route, level, n)

      home = machine.home(route, Sizing.up_to(size), level)
      if home is some(known) { add_stop(edit found, known, lanes_by_size[n]) }
    }

    stops[level - 1] = found
  }

  stops
}

// Lanes whose tables have the same home share a stop.
fn add_stop(edit stops: [Request; 3], home: Home, asking: LaneSet) {
  claim has_added_stop(old stops, stops, home, asking)

  added = request(home.page, home.landing.code(), asking)
  at = stops.find_where(known => known == 0 or only_for(known, 0) == only_for(added, 0))
    else panic("there's one for each size")
  proof shared_stop_costs_no_more(stops[at], added)
  stops[at] |= added
}

pub type Requests { buffer: List<Request> = [], count: Size = 0 }
  claim @count <= @buffer.size

pub fn Requests.new() -> Requests { Requests {} }
pub fn Requests.items(self) -> [Request] { @buffer[..@count] }

const most_for_block = 12 * block_size

// What one access may cost a lane: its route's stops if it asks for any table, and then its data.
pub spec fn most_cost(
  stops: Stops,
  route: u32,
  class: u32,
  asking: Asking,
  at: Int,
  lane: Int,
  host: Sizing,
) -> Int {
  opaque

  claim result >= 0

  for_data = if asks(asking.for_data, at, lane) {
    walk_cost(Landing.of_code(landing_code(ending_of(class))), host)
  } else {
    0
  }

  if not asks_for_a_table(asking, at, lane) { return for_data }

  for_data
    + stops.cost(route, 1, lane, host)
    + stops.cost(route, 2, lane, host)
    + stops.cost(route, 3, lane, host)
    + stops.cost(route, 4, lane, host)
}

// The same, for the first accesses of a batch.
pub spec fn most_total(
  stops: Stops,
  walks: Walks,
  all_asking: [Asking],
  count: Int,
  lane: Int,
  host: Sizing,
) -> Int {
  if count <= 0 or count > walks.size or count > block_size * all_asking.size { return 0 }
  n = count - 1
  most_total(stops, walks, all_asking, n, lane, host) + most_cost(
    stops,
    walks.routes()[n],
    walks.classes()[n],
    all_asking[n / block_size],
    n % block_size,
    lane,
    host,
  )
}

// The requests cost no lane more than the first accesses of a batch may.
pub spec fn are_within(
  all: [Request],
  stops: Stops,
  walks: Walks,
  all_asking: [Asking],
  count: Int,
) -> Bool {
  every lane in first_resized..lane_count {
    every host: Sizing {
      total_cost(all, lane, host) <= most_total(stops, walks, all_asking, count, lane, host)
    }
  }
}

pub simd fn Requests.list(edit self, stops: Stops, walks: Walks, all_asking: [Asking]) {
  require all_asking.size * block_size == walks.size
  claim are_within(@items(), stops, walks, all_asking, walks.size)

  simd512.enable()
  simd.enable_gathers()
  var for_table = [Request(0); block_size], for_data = [Request(0); block_size]
  @count = 0
  for number, asking in all_asking {
    routes = walks.routes().chunk(number, block_size)
    find_first_stops(stops, routes, edit for_table)

    // Most accesses need no other table than their route's first of level 1.
    unusual = masks.bitmask_x64(at => {
      ((asking.for_level1[at] & ~lanes_of(for_table[at]))
            | asking.for_level2[at]
            | asking.for_root[at])
          & resized_lanes
        != 0
    })

    (pages, found_classes) =
      (walks.pages().chunk(number, block_size), walks.classes().chunk(number, block_size))
    narrow_down(asking, pages, found_classes, edit for_table, edit for_data)

    spec earlier = @buffer[..@count]
    @buffer.grow_to(@count + most_for_block, 0)
    edit room = @buffer[@count..@count + most_for_block]
    var added: Size = 0
    var wanted =
      unusual | masks.bitmask_x64(at => (for_table[at] | for_data[at]) >= 1 << lanes_shift)
    spec var done = 0
    while wanted != 0 {
      // The requests so far cost no more than the full walks of the accesses that have been passed.
      invariant are_within(
        earlier + room[..added],
        stops,
        walks,
        all_asking,
        block_size * number + done,
      )

      at = masks.first_set_bit(wanted)
      wanted = masks.clear_first_set_bit(wanted)
      spec before = room[..added]
      if (unusual >> at) & 1 == 0 {
        add(for_table[at], edit room, edit added)
      } else {
        add_tables(stops.by_route[Int(routes[at])], asking, at, edit room, edit added)
      }

      add(for_data[at], edit room, edit added)
      prove every lane in first_resized..lane_count {
        every host: Sizing {
          total_cost(room[..added], lane, host) - total_cost(before, lane, host)
            <= most_cost(stops, routes[at], found_classes[at], asking, at, lane, host)
        }
      } by {
        access_costs_no_more(
          stops,
          routes[at],
          found_classes[at],
          pages[at],
          asking,
          at,
          lane,
          host,
        )
      }

      proof one_more_access(
        earlier,
        before,
        room[..added],
        stops,
        walks,
        all_asking,
        number,
        done,
        at,
      )
      spec done = at + 1
    }

    proof more_accesses_may_cost_more(
      stops,
      walks,
      all_asking,
      block_size * number + done,
      block_size * (number + 1),
    )
    spec listed = earlier + room[..added]
    @count += added
    prove @buffer[..@count] == listed
  }
}

inline fn find_first_stops(stops: Stops, routes: [u32], edit for_table: [Request; block_size]) {
  require routes.size == block_size
  claim every at, route in routes { stops.first_level1.get(Int(route)) == for_table[at] }

  for at in 0..block_size by width {
    var some_routes = [u32(0); width], found = [Request(0); width]
    for k in 0..width { some_routes[k] = routes[at + k] }
    for k in 0..width { found[k] = stops.first_level1[Int(some_routes[k])] }
    for k in 0..width { for_table[at + k] = found[k] }
  }
}

// Keeps only the lanes that ask for each table, and makes the requests for the data.
inline fn narrow_down(
  asking: Asking,
  pages: [u64],
  found_classes: [u32],
  edit for_table: [Request; block_size],
  edit for_data: [Request; block_size],
) {
  require pages.size == found_classes.size == block_size
  claim every at in 0..block_size {
    for_table[at] == only_for((old for_table)[at], asking.for_level1[at])
      and for_data[at] == data_request(pages[at], found_classes[at], asking.for_data[at])
  }

  for at in 0..block_size {
    for_table[at] = only_for(for_table[at], asking.for_level1[at])
    for_data[at] = data_request(pages[at], found_classes[at], asking.for_data[at])
  }
}

inline fn data_request(page: u64, class: u32, asking: LaneSet) -> Request {
  request(page, landing_code(ending_of(class)), asking & resized_lanes)
}

inline fn add_tables(
  stops: [[Request; 3]; 4],
  asking: Asking,
  at: Int,
  edit room: [Request],
  edit added: Size,
) {
  proved require added <= room.size and 0 <= at < block_size
  claim added <= room.size and every lane in 0..lane_count {
    every host: Sizing {
      total_cost(room[..added], lane, host)
        <= total_cost((old room)[..old added], lane, host)
          + cost_of_tables(stops, asking, at, lane, host)
    }
  }

  [level1, level2, level3, root] = stops
  if asking.for_root[at] & resized_lanes != 0 {
    add(only_for(root[0], asking.for_root[at]), edit room, edit added)  // It has just one home.
    add_each(level3, asking.for_root[at], edit room, edit added)
  }

  add_each(level2, asking.for_level2[at], edit room, edit added)
  add_each(level1, asking.for_level1[at], edit room, edit added)
}

inline fn add_each(stops: [Request; 3], asking: LaneSet, edit room: [Request], edit added: Size) {
  proved require added <= room.size
  claim added <= room.size and every lane in 0..lane_count {
    every host: Sizing {
      total_cost(room[..added], lane, host)
        == total_cost((old room)[..old added], lane, host)
          + if has_lane(asking, lane) { cost_of_three(stops, lane, host) } else { 0 }
    }
  }

  add(only_for(stops[0], asking), edit room, edit added)
  add(only_for(stops[1], asking), edit room, edit added)
  add(only_for(stops[2], asking), edit room, edit added)
}

// A request with no lanes is written too, but the next one replaces it. That saves a branch.
inline fn add(found: Request, edit room: [Request], edit added: Size) {
  proved require added <= room.size
  claim added <= room.size and every lane in 0..lane_count {
    every host: Sizing {
      total_cost(room[..added], lane, host)
        == total_cost((old room)[..old added], lane, host) + cost(found, lane, host)
    }
  }

  room[added] = found
  added += Int(found >= 1 << lanes_shift)
}
