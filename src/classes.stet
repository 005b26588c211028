// Sorts accesses into classes whose walks make the same reads in each lane, if no store helps.
//
// A class is a shape and an ending. The shape has the levels at which a route's walks end, in the
// guest and in the host. The ending says what came of the access itself.
import ./findings { Group }
import ./lanes { Lane, LaneSet, Row, lane_count }
import ./machine { Machine, Route }
import ./marks { Marks, Part, data_part, guest_part }
import ./paging { Level, PageSize, top_level }
import ./tree { Landing, Sizing, landing_codes }

// An ending is the code of the host's Landing for the data, plus this if the access succeeds.
pub const reached: u32 = landing_codes
pub const guest_fault: u32 = 15  // This is no Landing's code.
pub const ending_count = 2 * landing_codes

// Each shape has a class for every ending, and those start at a multiple of their number.
pub inline fn ending_of(class: u32) -> u32 { class % ending_count }

// Leaves out whether the access succeeded. This is `guest_fault` if the host wasn't asked.
pub inline fn landing_code(ending: u32) -> u32 { ending % reached }

pub fn host_landing(ending: u32) -> Landing? {
  code = landing_code(ending)
  if code == guest_fault { none } else { Landing.of_code(code) }
}

// The reads that each lane needs, and the lanes whose TLB keeps the result at each level from 1 up.
// The padding keeps each row of marks in one cache line.
pub data Start { marks: Row = [0; lane_count], tlb_lanes: [LaneSet; 32] = [0; 32] }

// The marks of an access's walk in one lane, before any store is tried.
pub spec fn full_walk(starts: [Start], class: u32, lane: Int) -> Marks {
  starts.get(Int(class))?.marks.get(lane) else 0
}

pub type Classes {
  pub readonly first_of_route: List<u32> = [],  // Add an ending to this, to get a class.
  pub readonly starts: List<Start> = [],
  pub readonly groups: List<Group> = [],
  shapes: ProofOnly<List<Shape>> = proof_only([]),  // by route
}

// Each route's classes have the groups and the marks that its own shape calls for, even if they
// were made for another route.
pub spec fn Classes.are_for(self, machine: Machine, all_lanes: [Lane]) -> Bool {
  opaque
  @starts.size == @groups.size <= u32.max_value()
    and @first_of_route.size == @shapes.size == machine.routes.size
    and every n, route in machine.routes {
      is_shape_of(@shapes[n], machine, route)
        and has_shape(@starts, @groups, @first_of_route[n], machine, all_lanes, @shapes[n])
    }
}

spec fn is_shape_of(shape: Shape, machine: Machine, route: Route) -> Bool {
  opaque
  shape.landing == route.landing and every sizing: Sizing {
    every level in 1..=top_level {
      shape.homes[Int(sizing)][level - 1] == machine.home_for(route, sizing, level)?.landing
    }
  }
}

spec fn has_shape(
  starts: [Start],
  groups: [Group],
  first: u32,
  machine: Machine,
  all_lanes: [Lane],
  shape: Shape,
) -> Bool {
  first % ending_count == 0
    and first + ending_count <= starts.size == groups.size
    and every ending in 0..ending_count {
      groups[first + ending] == group_of(shape.landing, u32(ending))
        and is_start_of(starts[first + ending], machine, all_lanes, shape, u32(ending))
    }
}

spec fn is_start_of(
  start: Start,
  machine: Machine,
  all_lanes: [Lane],
  shape: Shape,
  ending: u32,
) -> Bool {
  opaque
  all_lanes.size <= lane_count and every k, lane in all_lanes {
    is_full_walk(start.marks[k], machine, lane, shape, host_landing(ending))
  }
}

// There's a mark for each read of a walk with no shortcuts, and no other.
spec fn is_full_walk(
  found: Marks,
  machine: Machine,
  lane: Lane,
  shape: Shape,
  host: Landing?,
) -> Bool {
  opaque
  if not machine.can_try(lane.guest, lane.host) { return found == 0 }
  found < 1 << 24 and every part in 0..=guest_part {
    marks.of_part(found, part) == marks.ending_at(last_level(lane, shape, host, part))
  }
}

// The level at which one of the six walks ends, or none if it isn't made.
spec fn last_level(lane: Lane, shape: Shape, host: Landing?, part: Part) -> Level? {
  guest_level = (try shape.landing).level(lane.guest)
  if part == guest_part { return guest_level }
  if part == data_part { return (try host).level(lane.host) }
  if part < guest_level { return none }
  (try shape.homes[Int(lane.guest)][part - 1]).level(lane.host)
}

pub proof fn has_class(classes: Classes, machine: Machine, all_lanes: [Lane], n: Int, ending: u32) {
  require classes.are_for(machine, all_lanes), 0 <= n < machine.routes.size, ending < ending_count
  claim classes.first_of_route.get(n) is some(first)
    and first % ending_count == 0
    and first + ending < classes.groups.size == classes.starts.size
    and classes.groups.size <= u32.max_value()
    and classes.groups[first + ending] == group_of(machine.routes[n].landing, ending)
}

// The same as `is_full_walk`, in the machine's own words.
pub spec fn is_walk_of(
  found: Marks,
  machine: Machine,
  lane: Lane,
  route: Route,
  ending: u32,
) -> Bool {
  landing = route.landing else return found == 0
  if not machine.can_try(lane.guest, lane.host) { return found == 0 }
  found < 1 << 24
    and marks.of_part(found, guest_part) == marks.ending_at(landing.level(lane.guest))
    and marks.of_part(found, data_part) == marks.ending_at(host_landing(ending)?.level(lane.host))
    and every level in 1..=top_level {
      marks.of_part(found, level)
        == marks.ending_at(machine.home_for(route, lane.guest, level)?.landing.level(lane.host))
    }
}

pub proof fn has_marks(
  classes: Classes,
  machine: Machine,
  all_lanes: [Lane],
  n: Int,
  ending: u32,
  k: Int,
) {
  require classes.are_for(machine, all_lanes), 0 <= n < machine.routes.size, ending < ending_count
  require 0 <= k < all_lanes.size
  claim classes.first_of_route.get(n) is some(first)
    and is_walk_of(
      full_walk(classes.starts, first +% ending, k),
      machine,
      all_lanes[k],
      machine.routes[n],
      ending,
    )

  shape = classes.shapes[n]
  start = classes.starts[classes.first_of_route[n] + ending]
  prove is_start_of(start, machine, all_lanes, shape, ending)
}

pub fn Classes.new(machine: Machine, all_lanes: [Lane]) -> Classes {
  claim result.are_for(machine, all_lanes)

  var classes = Classes {}, firsts = Map<Shape, u32>()
  for n, route in machine.routes {
    invariant classes.starts.size == classes.groups.size <= u32.max_value()
    invariant classes.groups.size % ending_count == 0
      and classes.first_of_route.size == classes.shapes.size == n
    invariant every known, first in firsts {
      has_shape(classes.starts, classes.groups, first, machine, all_lanes, known)
    }

    shape = shape_of(machine, route)
    if not firsts.has(shape) { firsts[shape] = classes.add_shape(machine, all_lanes, shape) }
    classes.first_of_route.push(firsts[shape])
    classes.shapes = proof_only(classes.shapes + [shape])
  }

  classes
}

// How a route's own walk ends, and the host's for its tables, by sizing and from level 1 up.
data Shape { landing: Landing?, homes: [[Landing?; 4]; 4] }

fn shape_of(machine: Machine, route: Route) -> Shape {
  claim is_shape_of(result, machine, route)

  var homes: [[Landing?; 4]; 4] = [[none; 4]; 4]
  for sizing in Sizing.all {
    for level in 1..=top_level {
      homes[Int(sizing)][level - 1] = machine.home(route, sizing, level)?.landing
    }
  }

  Shape { landing: route.landing, homes }
}

// Returns the shape's first class.
fn Classes.add_shape(edit self, machine: Machine, all_lanes: [Lane], shape: Shape) -> u32 {
  proved require @starts.size == @groups.size and @groups.size % ending_count == 0
  claim (old @starts).is_prefix_of(@starts) and (old @groups).is_prefix_of(@groups)
  claim @first_of_route == old @first_of_route and @shapes == old @shapes
  claim result + ending_count == @groups.size <= u32.max_value()
  claim has_shape(@starts, @groups, result, machine, all_lanes, shape)

  spec first = @groups.size
  for ending in 0..ending_count {
    invariant @starts.size == @groups.size == first + ending

    @starts.push(start_of(machine, all_lanes, shape, u32(ending)))
    @groups.push(group_of(shape.landing, u32(ending)))
  }

  u32(@groups.size) - ending_count
}

fn start_of(machine: Machine, all_lanes: [Lane], shape: Shape, ending: u32) -> Start {
  claim is_start_of(result, machine, all_lanes, shape, ending)

  host = host_landing(ending)
  is_success = group_of(shape.landing, ending) is :pages(_, _)
  var start = Start {}
  for k, lane in all_lanes {
    start.marks[k] = marks_of(machine, lane, shape, host)
    if lane.shortcuts.tlb > 0 and start.marks[k] != 0 and is_success {
      start.tlb_lanes[tlb_level(lane, shape, host) - 1] |= LaneSet(1) << k
    }
  }

  start
}

// Some classes can't happen, such as a success in a hole, so their group doesn't matter.
pub fn group_of(guest: Landing?, ending: u32) -> Group {
  in_host = host_landing(ending) else return :guest_faults
  in_guest = guest else return :guest_faults
  if ending >= reached and in_guest.is_mapped() and in_host.is_mapped() {
    return :pages(PageSize.all[in_guest.given - 1], PageSize.all[in_host.given - 1])
  }

  :host_faults
}

// A lane whose page sizes aren't tried makes no reads.
fn marks_of(machine: Machine, lane: Lane, shape: Shape, host: Landing?) -> Marks {
  claim is_full_walk(result, machine, lane, shape, host)

  if not machine.can_try(lane.guest, lane.host) { return 0 }
  guest_level = (shape.landing else return 0).level(lane.guest)
  var found = marks.with_walk(0, guest_part, guest_level)
  for level in guest_level..top_level + 1 {
    invariant found < 1 << 24 and every part in 0..=guest_part {
      is_done = part == guest_part or 1 <= part < level
      marks.of_part(found, part)
        == if is_done { marks.ending_at(last_level(lane, shape, host, part)) } else { 0 }
    }

    home = shape.homes[Int(lane.guest)][level - 1] else panic("the walk reads this table")
    found = marks.with_walk(found, level, home.level(lane.host))
  }

  marks.with_walk(found, data_part, (host else return found).level(lane.host))
}

// That of the smaller of the two pages.
fn tlb_level(lane: Lane, shape: Shape, host: Landing?) -> Level {
  (some(in_guest), some(in_host)) = (shape.landing, host) else panic("the access succeeded")
  min(in_guest.level(lane.guest), in_host.level(lane.host))
}
