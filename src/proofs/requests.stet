// Why the requests cost no lane more than its full walks do.
part of requests

proof fn fewer_lanes(found: Request, asking: LaneSet, lane: Int, host: Sizing) {
  about cost(only_for(found, asking), lane, host)

  require 0 <= lane < lane_count

  claim cost(only_for(found, asking), lane, host)
    == if has_lane(asking, lane) { cost(found, lane, host) } else { 0 }
}

spec fn cost_of_three(stops: [Request; 3], lane: Int, host: Sizing) -> Int {
  claim result >= 0

  cost(stops[0], lane, host) + cost(stops[1], lane, host) + cost(stops[2], lane, host)
}

spec fn are_lanes_with(set: LaneSet, all_lanes: [Lane], size: PageSize) -> Bool {
  all_lanes.size == lane_count
    and every k, lane in all_lanes { has_lane(set, k) == (lane.guest == Sizing.up_to(size)) }
}

// They're a route's stops of one level, for the lanes that have the first few sizes of guest page.
spec fn are_stops_of(
  stops: [Request; 3],
  machine: Machine,
  all_lanes: [Lane],
  route: Route,
  level: Level,
  sizes: Int,
) -> Bool {
  every k, lane in all_lanes {
    home = if 1 <= Int(lane.guest) <= sizes {
      machine.home_for(route, lane.guest, level)
    } else {
      none
    }

    cost_of_three(stops, k, lane.host) <= walk_cost(home?.landing, lane.host)
  }
}

spec fn has_added_stop(
  before: [Request; 3],
  after: [Request; 3],
  home: Home,
  asking: LaneSet,
) -> Bool {
  every k in 0..lane_count {
    every host: Sizing {
      cost_of_three(after, k, host)
        <= cost_of_three(before, k, host)
          + if has_lane(asking, k) { walk_cost(home.landing, host) } else { 0 }
    }
  }
}

proof fn shared_stop_costs_no_more(known: Request, added: Request) {
  require known == 0 or only_for(known, 0) == only_for(added, 0)
  claim every k in 0..lane_count {
    every host: Sizing {
      cost(known | added, k, host)
        <= cost(known, k, host)
          + if has_lane(lanes_of(added), k) {
            walk_cost(Landing.of_code(landing_of(added)), host)
          } else {
            0
          }
    }
  }
}

pub proof fn stops_cost_no_more(
  stops: Stops,
  machine: Machine,
  all_lanes: [Lane],
  route: u32,
  k: Int,
) {
  require stops.are_for(machine, all_lanes), route < machine.routes.size, 0 <= k < all_lanes.size
  claim every level in 1..=top_level {
    home = machine.home_for(machine.routes[route], all_lanes[k].guest, level)
    stops.cost(route, level, k, all_lanes[k].host) <= walk_cost(home?.landing, all_lanes[k].host)
  }
}

spec fn cost_of_tables(
  stops: [[Request; 3]; 4],
  asking: Asking,
  at: Int,
  lane: Int,
  host: Sizing,
) -> Int {
  if not asks_for_a_table(asking, at, lane) { return 0 }

  cost_of_three(stops[0], lane, host)
    + cost_of_three(stops[1], lane, host)
    + cost_of_three(stops[2], lane, host)
    + cost_of_three(stops[3], lane, host)
}

// Whichever way an access's tables are listed, they and its data cost no more than it may.
proof fn access_costs_no_more(
  stops: Stops,
  route: u32,
  class: u32,
  page: u64,
  asking: Asking,
  at: Int,
  lane: Int,
  host: Sizing,
) {
  spec for_tables = most_cost(stops, route, class, asking, at, lane, host)
    - cost(data_request(page, class, asking.for_data[at]), lane, host)

  require route < stops.by_route.size, page < 1 << 36, 0 <= at < block_size, 0 <= lane < lane_count

  claim cost_of_tables(stops.by_route[route], asking, at, lane, host) <= for_tables
  claim cost(only_for(stops.first_level1[route], asking.for_level1[at]), lane, host) <= for_tables
}

proof fn more_accesses_may_cost_more(
  stops: Stops,
  walks: Walks,
  all_asking: [Asking],
  count: Int,
  more: Int,
) {
  require 0 <= count <= more <= walks.size, walks.size == block_size * all_asking.size
  decreases more
  claim every lane in 0..lane_count {
    every host: Sizing {
      most_total(stops, walks, all_asking, count, lane, host)
        <= most_total(stops, walks, all_asking, more, lane, host)
    }
  }

  if count < more {
    more_accesses_may_cost_more(stops, walks, all_asking, count, more - 1)
  }
}

proof fn one_more_access(
  earlier: [Request],
  before: [Request],
  after: [Request],
  stops: Stops,
  walks: Walks,
  all_asking: [Asking],
  number: Int,
  done: Int,
  at: Int,
) {
  spec n = block_size * number + at

  require walks.size == block_size * all_asking.size,
    0 <= number < all_asking.size,
    0 <= done <= at < block_size
  require are_within(earlier + before, stops, walks, all_asking, block_size * number + done)
  require every lane in first_resized..lane_count {
    every host: Sizing {
      total_cost(after, lane, host) - total_cost(before, lane, host) <= most_cost(
        stops,
        walks.routes()[n],
        walks.classes()[n],
        all_asking[number],
        at,
        lane,
        host,
      )
    }
  }

  claim are_within(earlier + after, stops, walks, all_asking, n + 1)

  more_accesses_may_cost_more(stops, walks, all_asking, block_size * number + done, n)
}
