// Lists the host walks that the resized lanes still need, in order.
//
// These lanes have every shortcut, so there's little more than one for each access. Lanes that need
// the same page share one request.
import masks
import cpu/simd
import cpu/simd512
import ./batch { block_size, width }
import ./guest_stores { Asking }
import ./lanes { Lane, LaneSet, resized_lanes }
import ./machine { Machine, Route }
import ./paging { PageSize, top_level }
import ./tree { Sizing }
import ./walks { Walks }

// A guest-physical page, the code of its Landing above that, and a LaneSet at the top.
pub type Request = u64

const landing_shift = 40
const lanes_shift = 48

inline fn request(page: u64, landing: u32, asking: LaneSet) -> Request {
  page | (u64(landing) <<% landing_shift) | (u64(asking) << lanes_shift)
}

pub inline fn page_of(found: Request) -> u64 { found & ((1 << landing_shift) - 1) }
pub inline fn landing_of(found: Request) -> u32 { u32((found >> landing_shift) & 15) }
pub inline fn lanes_of(found: Request) -> LaneSet { u16(found >> lanes_shift) }

inline fn only_for(found: Request, asking: LaneSet) -> Request {
  found & request((1 << lanes_shift) - 1, 0, asking)
}

// For each route and each level from 1 up, a request for each home that its table has in some
// lanes. The rest have no lanes.
pub type Stops { by_route: List<[[Request; 3]; 4]>, first_level1: List<Request> }

pub fn Stops.new(machine: Machine, all_lanes: [Lane]) -> Stops {
  lanes_by_size = PageSize.all.map(size => {
    masks.bitmask_x16(k => all_lanes[k].guest == Sizing.up_to(size))
  })

  by_route = machine.routes.map(route => stops_of(machine, route, lanes_by_size))
  Stops { first_level1: by_route.map(stops => stops[0][0]), by_route }
}

fn stops_of(machine: Machine, route: Route, lanes_by_size: [LaneSet]) -> [[Request; 3]; 4] {
  var stops = [[Request(0); 3]; 4]
  for level in 1..=top_level {
    for size in PageSize.all {
      home = machine.home(route, Sizing.up_to(size), level) else continue
      edit stop = stops[level - 1].first_where(known => known == 0 or page_of(known) == home.page)
        else panic("there's one for each size")
      stop |= request(home.page, home.landing.code(), lanes_by_size[Int(size)])
    }
  }

  stops
}

pub type Requests { buffer: List<Request> = [], count: Size = 0 }

pub fn Requests.new() -> Requests { Requests {} }
pub fn Requests.items(self) -> [Request] { @buffer[..@count] }

const most_for_block = 12 * block_size

pub simd fn Requests.list(edit self, stops: Stops, walks: Walks, all_asking: [Asking]) {
  require all_asking.size * block_size == walks.size

  simd512.enable()
  simd.enable_gathers()
  var for_table = [Request(0); block_size], for_data = [Request(0); block_size]
  @count = 0
  for number, asking in all_asking {
    routes = walks.routes().chunk(number, block_size)
    for at in 0..block_size by width {
      var some_routes = [u32(0); width], found = [Request(0); width]
      for k in 0..width { some_routes[k] = routes[at + k] }
      for k in 0..width { found[k] = stops.first_level1[Int(some_routes[k])] }
      for k in 0..width { for_table[at + k] = found[k] }
    }

    // Most accesses need no other table than their route's first of level 1.
    unusual = masks.bitmask_x64(at => {
      ((asking[1][at] & ~lanes_of(for_table[at])) | asking[2][at] | asking[3][at]) & resized_lanes
        != 0
    })

    (pages, found_classes) =
      (walks.pages().chunk(number, block_size), walks.classes().chunk(number, block_size))
    for at in 0..block_size {
      for_table[at] = only_for(for_table[at], asking[1][at])
      for_data[at] = request(pages[at], found_classes[at] % 16, asking[0][at] & resized_lanes)
    }

    @buffer.grow_to(@count + most_for_block, 0)
    edit room = @buffer[@count..@count + most_for_block]
    var added: Size = 0
    var wanted =
      unusual | masks.bitmask_x64(at => (for_table[at] | for_data[at]) >= 1 << lanes_shift)
    while wanted != 0 {
      at = masks.first_set_bit(wanted)
      wanted = masks.clear_first_set_bit(wanted)
      if (unusual >> at) & 1 == 0 {
        add(for_table[at], edit room, edit added)
      } else {
        add_tables(stops.by_route[Int(routes[at])], asking, at, edit room, edit added)
      }

      add(for_data[at], edit room, edit added)
    }

    @count += added
  }
}

inline fn add_tables(
  stops: [[Request; 3]; 4],
  asking: Asking,
  at: Int,
  edit room: [Request],
  edit added: Size,
) {
  if asking[3][at] & resized_lanes != 0 {
    add(only_for(stops[3][0], asking[3][at]), edit room, edit added)  // The root has just one home.
    add_each(stops[2], asking[3][at], edit room, edit added)
  }

  add_each(stops[1], asking[2][at], edit room, edit added)
  add_each(stops[0], asking[1][at], edit room, edit added)
}

inline fn add_each(stops: [Request; 3], asking: LaneSet, edit room: [Request], edit added: Size) {
  add(only_for(stops[0], asking), edit room, edit added)
  add(only_for(stops[1], asking), edit room, edit added)
  add(only_for(stops[2], asking), edit room, edit added)
}

// A request with no lanes is written too, but the next one replaces it. That saves a branch.
inline fn add(found: Request, edit room: [Request], edit added: Size) {
  room[added] = found
  added += Int(found >= 1 << lanes_shift)
}
