// The nested TLB and the host's walk cache, for the lanes that have other page sizes.
//
// These lanes all have every shortcut, so most of their walks only ask the host for the data and
// for one table. But a page's size differs from lane to lane, so each bank is asked in turn.
import masks
import cpu/simd512
import ./bank { Bank }
import ./classes
import ./host_cache { HostWalkCache, after_settled_hits, prefix_of }
import ./lanes { Lane, Row, first_resized, lane_count }
import ./machine { Machine, Route }
import ./marks { Marks, Part, data_part }
import ./paging { Level, PageSize, top_level }
import ./shortcuts { Shortcuts }
import ./tree { Sizing }
import ./walks { Walks }

// A bit for each lane.
type LaneSet = u16

const resized_lanes: LaneSet = 0x1_0000 - (1 << first_resized)

// A guest table's page, and the lanes in which it's there.
data Stop { page: u64 = 0, lanes: LaneSet = 0 }

// For each level from 1 up, the different homes of a route's table. The rest have no lanes.
type Stops = [[Stop; 3]; 4]

pub type ResizedStores {
  small: Bank<lane_count>,
  large: Bank<lane_count>,
  huge: Bank<lane_count>,
  cache: HostWalkCache<lane_count>,
  shortcuts: Shortcuts,
  stops: List<Stops>,
  pub readonly reads: [Int; lane_count] = [0; lane_count],  // 0 in the given lanes
}

pub fn ResizedStores.new(
  shortcuts: Shortcuts,
  machine: Machine,
  all_lanes: [Lane],
) -> ResizedStores {
  lanes_by_size = PageSize.all.map(size => {
    masks.bitmask_x16(k => all_lanes[k].guest == Sizing.up_to(size))
  })

  ResizedStores {
    small: Bank(shortcuts.nested_tlb, machine.has_wide_pages()),
    large: Bank(shortcuts.nested_tlb),
    huge: Bank(shortcuts.nested_tlb),
    cache: HostWalkCache(shortcuts.host_walk),
    shortcuts,
    stops: machine.routes.map(route => stops_of(machine, route, lanes_by_size)),
  }
}

fn stops_of(machine: Machine, route: Route, lanes_by_size: [LaneSet]) -> Stops {
  var stops = [[Stop {}; 3]; 4]
  for level in 1..=top_level {
    for size in PageSize.all {
      home = machine.home(route, Sizing.up_to(size), level) else continue
      edit stop = stops[level - 1].first_where(known => known.lanes == 0 or known.page == home.page)
        else panic("there's one for each size")
      stop = Stop { page: home.page, lanes: stop.lanes | lanes_by_size[Int(size)] }
    }
  }

  stops
}

// Lists the accesses that miss the TLB in any of these lanes.
pub simd fn find_walking(rows: [Row], edit walking: List<u16>) {
  require rows.size <= lanes.most_accesses

  simd512.enable()
  walking.grow_to(rows.size, 0)
  var count = 0
  for n, row in rows {
    walking[count] = u16(n)
    count += Int(lanes_with(row, marks.all_reads) != 0)
  }

  walking.truncate(count)
}

inline fn lanes_with(row: Row, wanted: Marks) -> LaneSet {
  masks.bitmask_x16(k => row[k] & wanted != 0) & resized_lanes
}

pub fn ResizedStores.run(
  edit self,
  machine: Machine,
  all_lanes: [Lane],
  walks: Walks,
  walking: [u16],
  rows: [Row],
) {
  if @is_settled(machine, all_lanes, walks) {
    @run_settled(walks, walking, rows)
  } else {
    @run_unsettled(walks, walking, rows)
  }
}

// The nested TLB's 1G pages have to be settled too, in the same sense as the walk cache.
fn ResizedStores.is_settled(self, machine: Machine, all_lanes: [Lane], walks: Walks) -> Bool {
  if @shortcuts.nested_tlb == 0 or @shortcuts.host_walk == 0 { return false }
  for k in first_resized..lane_count {
    is_lane_settled = host_cache.every_gigabyte(
      machine,
      all_lanes[k],
      walks.gigabytes,
      (gigabyte, landing) => {
        level = landing.level(all_lanes[k].host)
        if level == 3 and landing.largest > 0 {
          @huge.holds(gigabyte, k)
        } else {
          @cache.is_settled(k, gigabyte, level)
        }
      },
    )

    if not is_lane_settled { return false }
  }

  true
}

simd fn ResizedStores.run_settled(edit self, walks: Walks, walking: [u16], rows: [Row]) {
  simd512.enable()
  @run_all(walks, walking, rows, true)
}

simd fn ResizedStores.run_unsettled(edit self, walks: Walks, walking: [u16], rows: [Row]) {
  simd512.enable()
  @run_all(walks, walking, rows, false)
}

inline fn ResizedStores.run_all(
  edit self,
  walks: Walks,
  walking: [u16],
  rows: [Row],
  is_settled: Bool,
) {
  require rows.size == walks.size, walking.size <= lanes.most_accesses

  (routes, found_classes, pages) = (walks.routes(), walks.classes(), walks.pages())
  var reads = [u32(0); lane_count]
  for number in walking {
    n = Int(number)
    var row = rows[n]
    stops = @stops[Int(routes[n])]
    if lanes_with(row, marks.parts_from(2)) != 0 {
      if lanes_with(row, marks.parts_from(3)) != 0 {
        for level in reverse 3..top_level + 1 {
          @look_for_tables(stops[level - 1], level, is_settled, edit row)
        }
      }

      @look_for_tables(stops[1], 2, is_settled, edit row)
    }

    // Most routes have one level-1 table, and it costs less to ask for no lanes than to branch.
    first = stops[0][0]
    @look_up(first.page, 1, first.lanes, true, is_settled, edit row)
    if lanes_with(row, marks.down_to(1, 1)) & ~first.lanes != 0 {
      @look_for_tables(stops[0][1..], 1, is_settled, edit row)
    }

    is_mapped = not classes.is_hole(found_classes[n])
    @look_up(pages[n], data_part, resized_lanes, is_mapped, is_settled, edit row)
    for k in 0..lane_count {
      left = if is_settled { after_settled_hits(row[k], Marks.max_value()) } else { row[k] }
      reads[k] +%= u32(left.count_ones())
    }
  }

  for k in first_resized..lane_count { @reads[k] += reads[k] }
}

inline fn ResizedStores.look_for_tables(
  edit self,
  stops: [Stop],
  level: Level,
  is_settled: Bool,
  edit row: Row,
) {
  for stop in stops {
    if stop.lanes == 0 { break }
    @look_up(stop.page, level, stop.lanes, true, is_settled, edit row)
  }
}

// One host walk, in those of the chosen lanes that make it.
inline fn ResizedStores.look_up(
  edit self,
  page: u64,
  part: Part,
  chosen: LaneSet,
  is_mapped: Bool,
  is_settled: Bool,
  edit row: Row,
) {
  // This has the walk's last read, which tells the size of the page.
  var last = [Marks(0); lane_count]
  for k in 0..lane_count {
    walk = if (chosen >> k) & 1 != 0 { row[k] & marks.down_to(part, 1) } else { 0 }
    last[k] = walk & ~(walk <<% 1)
  }

  whole_walk = marks.down_to(part, 1)
  if is_mapped and (is_settled or @shortcuts.nested_tlb > 0) {
    @small.look_wide(
      @small.slot(page),
      page,
      (k, _) => last[k] == marks.read(part, 1),
      whole_walk,
      edit row,
    )
    large = prefix_of(page, 2)
    @large.look(
      @large.slot(large),
      u32.wrap(large),
      (k, _) => last[k] == marks.read(part, 2),
      whole_walk,
      edit row,
    )
    if is_settled {
      for k in 0..lane_count {
        row[k] = if last[k] == marks.read(part, 3) { row[k] & ~whole_walk } else { row[k] }
      }
    } else {
      huge = prefix_of(page, 3)
      @huge.look(
        @huge.slot(huge),
        u32.wrap(huge),
        (k, _) => last[k] == marks.read(part, 3),
        whole_walk,
        edit row,
      )
    }
  }

  if is_settled {
    @cache.look(page, part, 2, last, edit row)
  } else if @shortcuts.host_walk > 0 {
    var taking_part = [Marks(0); lane_count]
    for k in 0..lane_count {
      taking_part[k] = if last[k] != 0 { Marks.max_value() } else { 0 }
    }

    @cache.look(page, part, 2, taking_part, edit row)
    @cache.look(page, part, 3, taking_part, edit row)
    @cache.look(page, part, 4, taking_part, edit row)
  }
}
