// The nested TLB and the host's walk cache, for the lanes that have other page sizes.
//
// These lanes all have every shortcut, so most of their walks only ask the host for the data and
// for one table. But a page's size differs from lane to lane, so each bank is asked in turn.
import hint
import masks
import cpu/simd512
import ./bank { Bank }
import ./classes
import ./guest_stores { Marked }
import ./host_cache { HostWalkCache, prefix_of }
import ./lanes { Lane, LaneSet, Row, first_resized, has_lane, lane_count, resized_lanes }
import ./machine { Machine, Route }
import ./marks { Marks, Part, data_part }
import ./paging { Level, PageSize, top_level }
import ./shortcuts { Shortcuts }
import ./tree { Sizing }
import ./walks { Walks }

// A guest table's page, and the lanes in which it's there.
data Stop { page: u64 = 0, lanes: LaneSet = 0 }

// For each level from 1 up, the different homes of a route's table. The rest have no lanes.
type Stops = [[Stop; 3]; 4]

pub type ResizedStores {
  small: Bank<lane_count>,
  large: Bank<lane_count>,
  huge: Bank<lane_count>,
  cache: HostWalkCache<lane_count>,
  shortcuts: Shortcuts,
  stops: List<Stops>,
  pub readonly reads: [Int; lane_count] = [0; lane_count],  // 0 in the given lanes
}

pub fn ResizedStores.new(
  shortcuts: Shortcuts,
  machine: Machine,
  all_lanes: [Lane],
) -> ResizedStores {
  lanes_by_size = PageSize.all.map(size => {
    masks.bitmask_x16(k => all_lanes[k].guest == Sizing.up_to(size))
  })

  ResizedStores {
    small: Bank(shortcuts.nested_tlb, machine.has_wide_pages()),
    large: Bank(shortcuts.nested_tlb),
    huge: Bank(shortcuts.nested_tlb),
    cache: HostWalkCache(shortcuts.host_walk),
    shortcuts,
    stops: machine.routes.map(route => stops_of(machine, route, lanes_by_size)),
  }
}

fn stops_of(machine: Machine, route: Route, lanes_by_size: [LaneSet]) -> Stops {
  var stops = [[Stop {}; 3]; 4]
  for level in 1..=top_level {
    for size in PageSize.all {
      home = machine.home(route, Sizing.up_to(size), level) else continue
      edit stop = stops[level - 1].first_where(known => known.lanes == 0 or known.page == home.page)
        else panic("there's one for each size")
      stop = Stop { page: home.page, lanes: stop.lanes | lanes_by_size[Int(size)] }
    }
  }

  stops
}

inline fn lanes_with(row: Row, wanted: Marks) -> LaneSet {
  masks.bitmask_x16(k => row[k] & wanted != 0) & resized_lanes
}

pub fn ResizedStores.run(
  edit self,
  machine: Machine,
  all_lanes: [Lane],
  walks: Walks,
  marked: Marked,
) {
  @run_all(walks, marked, @is_settled(machine, all_lanes, walks))
}

// The nested TLB's 1G pages have to be settled too, in the same sense as the walk cache.
fn ResizedStores.is_settled(self, machine: Machine, all_lanes: [Lane], walks: Walks) -> Bool {
  if @shortcuts.nested_tlb == 0 or @shortcuts.host_walk == 0 { return false }
  for k in first_resized..lane_count {
    is_lane_settled = host_cache.every_gigabyte(
      machine,
      all_lanes[k],
      walks.gigabytes,
      (gigabyte, landing) => {
        level = landing.level(all_lanes[k].host)
        if level == 3 and landing.largest > 0 {
          @huge.holds(gigabyte, k)
        } else {
          @cache.is_settled(k, gigabyte, level)
        }
      },
    )

    if not is_lane_settled { return false }
  }

  true
}

simd fn ResizedStores.run_all(edit self, walks: Walks, marked: Marked, is_settled: Bool) {
  require marked.walking_count <= lanes.most_accesses

  simd512.enable()
  (routes, found_classes, pages) = (walks.routes(), walks.classes(), walks.pages())
  (walking, rows) = (marked.walking[..marked.walking_count], marked.resized[..])
  var reads = [u32(0); lane_count]
  for at, number in walking {
    n = Int(number)
    row = rows[n]
    if at + 6 < walking.size {
      later = Int(walking[at + 6])
      rows.prefetch(later)
      @stops.prefetch(Int(routes[later]))
    }

    route = Int(routes[n])
    is_hole = classes.is_hole(found_classes[n])
    if is_settled and not is_hole {
      @count_settled(route, pages[n], row, edit reads)
    } else {
      hint.cold_path()
      left = @marks_left(route, pages[n], is_hole, row)
      for k in 0..lane_count { reads[k] +%= u32(left[k].count_ones()) }
    }
  }

  for k in first_resized..lane_count { @reads[k] += reads[k] }
}

// Once the stores are settled, each miss in the other banks costs the host's walk just one read.
inline fn ResizedStores.count_settled(
  edit self,
  route: Int,
  page: u64,
  row: Row,
  edit reads: [u32; lane_count],
) {
  var last = [Marks(0); lane_count]
  for k in 0..lane_count {
    last[k] = marks.last_reads(row[k])
    reads[k] +%= u32((row[k] & marks.down_to(marks.guest_part, 1)).count_ones())
  }

  if lanes_with(row, marks.parts_from(2)) != 0 {
    if lanes_with(row, marks.parts_from(3)) != 0 {
      @count_tables(route, 4, 0, last, edit reads)
      @count_tables(route, 3, 0, last, edit reads)
    }

    @count_tables(route, 2, 0, last, edit reads)
  }

  // Most routes have one level-1 table, and it costs less to ask for no lanes than to branch.
  first = @stops[route][0][0]
  @count_misses(first, 1, last, edit reads)
  if lanes_with(row, marks.down_to(1, 1)) & ~first.lanes != 0 {
    @count_tables(route, 1, 1, last, edit reads)
  }

  @count_misses(Stop { page, lanes: LaneSet.max_value() }, data_part, last, edit reads)
}

inline fn ResizedStores.count_tables(
  edit self,
  route: Int,
  level: Level,
  first: Int,
  last: Row,
  edit reads: [u32; lane_count],
) {
  var at = first
  while at < 3 and @stops[route][level - 1][at].lanes != 0 {
    @count_misses(@stops[route][level - 1][at], level, last, edit reads)
    at += 1
  }
}

inline fn ResizedStores.count_misses(
  edit self,
  stop: Stop,
  part: Part,
  last: Row,
  edit reads: [u32; lane_count],
) {
  var asking = [Marks(0); lane_count]
  for k in 0..lane_count {
    asking[k] = if has_lane(stop.lanes, k) { last[k] } else { 0 }
  }

  (small, large) = (marks.read(part, 1), marks.read(part, 2))
  (tag, region) = (u32.wrap(stop.page), u32.wrap(prefix_of(stop.page, 2)))

  had_small = @exchange_small(stop.page, k => asking[k] & small != 0)
  had_large = @large.exchange(@large.slot(u64(region)), region, k => asking[k] & large != 0)
  slot = @cache.level2.slot(u64(region))
  had_table =
    @cache.level2.exchange(slot, region, k => (asking[k] & small != 0) & (had_small[k] != tag))
  for k in 0..lane_count {
    misses_small = (asking[k] & small != 0) & (had_small[k] != tag)
    reads[k] = if misses_small { reads[k] +% 1 } else { reads[k] }
    reads[k] = if misses_small & (had_table[k] != region) { reads[k] +% 1 } else { reads[k] }
    reads[k] = if (asking[k] & large != 0) & (had_large[k] != region) {
      reads[k] +% 1
    } else {
      reads[k]
    }
  }
}

inline fn ResizedStores.exchange_small(
  edit self,
  page: u64,
  is_asking: fn(Int) -> Bool,
) -> [u32; lane_count] {
  slot = @small.slot(page)
  var had = @small.exchange(slot, u32.wrap(page), is_asking)
  if @small.is_wide() {
    @small.exchange_high(slot, u32(page >> 32), is_asking, edit had)
  }

  had
}

// Asks every bank, which is right whether or not the stores are settled.
simd fn ResizedStores.marks_left(
  edit self,
  route: Int,
  page: u64,
  is_hole: Bool,
  before: Row,
) -> Row {
  simd512.enable()
  hint.no_inline()
  var row = before
  for level in reverse 1..top_level + 1 {
    for at in 0..3 {
      stop = @stops[route][level - 1][at]
      if lanes_with(row, marks.down_to(level, 1)) & stop.lanes != 0 {
        @look_up(stop, level, false, edit row)
      }
    }
  }

  @look_up(Stop { page, lanes: resized_lanes }, data_part, is_hole, edit row)
  row
}

// One host walk, in those of a stop's lanes that make it.
inline fn ResizedStores.look_up(edit self, stop: Stop, part: Part, is_hole: Bool, edit row: Row) {
  var chosen = [Marks(0); lane_count], last = [Marks(0); lane_count]
  for k in 0..lane_count {
    chosen[k] = if has_lane(stop.lanes, k) { Marks.max_value() } else { 0 }
    last[k] = marks.last_reads(row[k]) & chosen[k] & marks.down_to(part, 1)
  }

  if @shortcuts.nested_tlb > 0 and not is_hole {
    (large, huge) = (prefix_of(stop.page, 2), prefix_of(stop.page, 3))
    had_small = @exchange_small(stop.page, k => last[k] == marks.read(part, 1))
    had_large =
      @large.exchange(@large.slot(large), u32.wrap(large), k => last[k] == marks.read(part, 2))
    had_huge = @huge.exchange(@huge.slot(huge), u32.wrap(huge), k => last[k] == marks.read(part, 3))
    for k in 0..lane_count {
      is_hit = ((last[k] == marks.read(part, 1)) & (had_small[k] == u32.wrap(stop.page)))
        | ((last[k] == marks.read(part, 2)) & (had_large[k] == u32.wrap(large)))
        | ((last[k] == marks.read(part, 3)) & (had_huge[k] == u32.wrap(huge)))
      row[k] = if is_hit { row[k] & ~marks.down_to(part, 1) } else { row[k] }
    }
  }

  if @shortcuts.host_walk == 0 { return }
  @cache.look(stop.page, part, 2, chosen, edit row)
  @cache.look(stop.page, part, 3, chosen, edit row)
  @cache.look(stop.page, part, 4, chosen, edit row)
}
