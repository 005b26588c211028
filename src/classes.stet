// Sorts accesses into classes whose walks make the same reads in each lane, if no store helps.
//
// A class is a shape and an ending. The shape has the levels at which a route's walks end, in the
// guest and in the host. The ending says what came of the access itself.
import ./findings { Group }
import ./lanes { Lane, LaneSet, Row, lane_count }
import ./machine { Machine, Route }
import ./marks { Marks, data_part, guest_part }
import ./paging { Level, PageSize, top_level }
import ./tree { Landing, Sizing }

// An ending is the code of the host's Landing for the data, plus this if the access succeeds.
pub const reached: u32 = 16
pub const guest_fault: u32 = 15  // This is no Landing's code.
pub const ending_count = 32

pub fn host_landing(ending: u32) -> Landing? {
  if ending % reached == guest_fault { none } else { Landing.of_code(ending % reached) }
}

// The reads that each lane needs, and the lanes whose TLB keeps the result at each level from 1 up.
// The padding keeps each row of marks in one cache line.
pub data Start { marks: Row = [0; lane_count], tlb_lanes: [LaneSet; 32] = [0; 32] }

pub type Classes {
  pub readonly first_of_route: List<u32> = [],  // Add an ending to this, to get a class.
  pub readonly starts: List<Start> = [],
  pub readonly groups: List<Group> = [],
}

pub fn Classes.new(machine: Machine, all_lanes: [Lane]) -> Classes {
  var classes = Classes {}, shapes = Map<[u32; 17], u32>()
  for route in machine.routes {
    first = shapes.get_or_insert(shape_of(machine, route), u32(classes.groups.size))
    if first == classes.groups.size { classes.add_shape(machine, all_lanes, route) }
    classes.first_of_route.push(first)
  }

  classes
}

fn shape_of(machine: Machine, route: Route) -> [u32; 17] {
  var codes = [guest_fault; 17]
  if route.landing is some(landing) { codes[16] = landing.code() }
  for sizing in Sizing.all {
    for level in 1..=top_level {
      if machine.home(route, sizing, level) is some(home) {
        codes[4 * Int(sizing) + level - 1] = home.landing.code()
      }
    }
  }

  codes
}

fn Classes.add_shape(edit self, machine: Machine, all_lanes: [Lane], route: Route) {
  for ending in 0..ending_count {
    host = host_landing(u32(ending))
    group = group_of(route.landing, host, ending >= reached)
    var start = Start {}
    for k, lane in all_lanes {
      start.marks[k] = marks_of(machine, lane, route, host)
      if lane.shortcuts.tlb > 0 and start.marks[k] != 0 and group is :pages(_, _) {
        start.tlb_lanes[tlb_level(lane, route, host) - 1] |= LaneSet(1) << k
      }
    }

    @starts.push(start)
    @groups.push(group)
  }
}

// Some classes can't happen, such as a success in a hole, so their group doesn't matter.
fn group_of(guest: Landing?, host: Landing?, is_reached: Bool) -> Group {
  in_host = host else return :guest_faults
  in_guest = guest else return :guest_faults
  if is_reached and in_guest.is_mapped() and in_host.is_mapped() {
    return :pages(PageSize.all[in_guest.given - 1], PageSize.all[in_host.given - 1])
  }

  :host_faults
}

// A lane whose page sizes aren't tried makes no reads.
fn marks_of(machine: Machine, lane: Lane, route: Route, host: Landing?) -> Marks {
  if not machine.can_try(lane.guest, lane.host) { return 0 }
  guest_level = (route.landing else return 0).level(lane.guest)
  var found = marks.down_to(guest_part, guest_level)
  for level in guest_level..=top_level {
    home = machine.home(route, lane.guest, level) else panic("the walk reads this table")
    found |= marks.down_to(level, home.landing.level(lane.host))
  }

  found | marks.down_to(data_part, (host else return found).level(lane.host))
}

// That of the smaller of the two pages.
fn tlb_level(lane: Lane, route: Route, host: Landing?) -> Level {
  (some(in_guest), some(in_host)) = (route.landing, host) else panic("the access succeeded")
  min(in_guest.level(lane.guest), in_host.level(lane.host))
}
