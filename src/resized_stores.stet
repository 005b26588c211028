// The nested TLB and the host's walk cache, for the lanes that have other page sizes.
//
// A page's size differs from lane to lane, so each request goes to the bank of every size.
import cpu/simd512
import ./bank { Bank }
import ./host_cache { HostWalkCache, prefix_of }
import ./lanes { Lane, Row, first_resized, has_lane, lane_count }
import ./machine { Machine }
import ./marks { Marks, data_part }
import ./paging { Level }
import ./requests { Request, landing_of, lanes_of, page_of }
import ./shortcuts { Shortcuts }
import ./tree { Landing }
import ./walks { Gigabytes }

pub type ResizedStores {
  small: Bank<lane_count>,
  large: Bank<lane_count>,
  huge: Bank<lane_count>,
  cache: HostWalkCache<lane_count>,
  shortcuts: Shortcuts,
  last_reads: List<Row>,  // of each lane's walk, by a Landing's code, marked as if for the data
  pub readonly reads: [Int; lane_count] = [0; lane_count],  // the host's, and 0 in the given lanes
}

pub fn ResizedStores.new(
  shortcuts: Shortcuts,
  machine: Machine,
  all_lanes: [Lane],
) -> ResizedStores {
  ResizedStores {
    small: Bank(shortcuts.nested_tlb, machine.has_wide_pages()),
    large: Bank(shortcuts.nested_tlb),
    huge: Bank(shortcuts.nested_tlb),
    cache: HostWalkCache(shortcuts.host_walk),
    shortcuts,
    last_reads: List.filled_by(16, code => last_reads_at(Landing.of_code(u32(code)), all_lanes)),
  }
}

fn last_reads_at(landing: Landing, all_lanes: [Lane]) -> Row {
  var row = [Marks(0); lane_count]
  for k, lane in all_lanes { row[k] = marks.read(data_part, landing.level(lane.host)) }
  row
}

pub fn ResizedStores.run(
  edit self,
  machine: Machine,
  all_lanes: [Lane],
  gigabytes: Gigabytes,
  all: [Request],
) {
  @run_all(all, @is_settled(machine, all_lanes, gigabytes))
}

// The nested TLB's 1G pages have to be settled too, in the same sense as the walk cache.
fn ResizedStores.is_settled(
  self,
  machine: Machine,
  all_lanes: [Lane],
  gigabytes: Gigabytes,
) -> Bool {
  if @shortcuts.nested_tlb == 0 or @shortcuts.host_walk == 0 or @small.is_wide() { return false }
  for k in first_resized..lane_count {
    is_lane_settled = host_cache.every_gigabyte(
      machine,
      all_lanes[k],
      gigabytes,
      (gigabyte, landing) => {
        level = landing.level(all_lanes[k].host)
        if level == 3 and landing.is_mapped() {
          @huge.holds(gigabyte, k)
        } else {
          @cache.is_settled(k, gigabyte, level)
        }
      },
    )

    if not is_lane_settled { return false }
  }

  true
}

simd fn ResizedStores.run_all(edit self, all: [Request], is_settled: Bool) {
  require all.size <= 1 << 28

  simd512.enable()
  var reads = [u32(0); lane_count], done = 0
  while done < all.size {
    if is_settled { done += @count_misses(all[done..], edit reads) }
    if done == all.size { break }
    left = @reads_left(all[done])
    for k in 0..lane_count { reads[k] +%= u32(left[k].count_ones()) }
    done += 1
  }

  for k in first_resized..lane_count { @reads[k] += reads[k] }
}

inline fn ResizedStores.last_reads_of(self, request: Request) -> Row {
  var last = @last_reads[..16][Int(landing_of(request))]
  for k in 0..lane_count {
    last[k] = if has_lane(lanes_of(request), k) { last[k] } else { 0 }
  }

  last
}

// Once the stores are settled, each miss in the other banks costs just one read. This stops at the
// first page that the host doesn't map, and returns how many requests it took.
simd fn ResizedStores.count_misses(
  edit self,
  all: [Request],
  edit total: [u32; lane_count],
) -> Size {
  simd512.enable()
  (small, large) = (marks.read(data_part, 1), marks.read(data_part, 2))
  var reads = total, done: Size = 0
  while done < all.size and not Landing.is_hole(landing_of(all[done])) {
    last = @last_reads_of(all[done])
    page = u32.wrap(all[done])
    region = u32(prefix_of(u64(page), 2))
    had_small = @small.exchange(@small.slot(page), page, k => last[k] == small)
    had_large = @large.exchange(@large.slot(region), region, k => last[k] == large)
    had_table = @cache.level2.exchange(
      @cache.level2.slot(region),
      region,
      k => (last[k] == small) & (had_small[k] != page),
    )
    for k in 0..lane_count {
      misses_small = (last[k] == small) & (had_small[k] != page)
      reads[k] = if misses_small { reads[k] +% 1 } else { reads[k] }
      reads[k] = if misses_small & (had_table[k] != region) { reads[k] +% 1 } else { reads[k] }
      reads[k] = if (last[k] == large) & (had_large[k] != region) {
        reads[k] +% 1
      } else {
        reads[k]
      }
    }

    done += 1
  }

  total = reads
  done
}

// Asks every bank, which is right whether or not the stores are settled.
inline fn ResizedStores.reads_left(edit self, request: Request) -> Row {
  last = @last_reads_of(request)
  page = page_of(request)
  var row = [Marks(0); lane_count]
  for k in 0..lane_count { row[k] = (0 -% last[k]) & marks.down_to(data_part, 1) }

  if @shortcuts.nested_tlb > 0 and not Landing.is_hole(landing_of(request)) {
    look_for_page(edit @small, page, 1, last, edit row)
    look_for_page(edit @large, page, 2, last, edit row)
    look_for_page(edit @huge, page, 3, last, edit row)
  }

  if @shortcuts.host_walk > 0 {
    everyone = [Marks.max_value(); lane_count]
    @cache.look(page, data_part, 2, everyone, edit row)
    @cache.look(page, data_part, 3, everyone, edit row)
    @cache.look(page, data_part, 4, everyone, edit row)
  }

  row
}

inline fn look_for_page(
  edit bank: Bank<lane_count>,
  page: u64,
  level: Level,
  last: Row,
  edit row: Row,
) {
  entry = prefix_of(page, level)
  (slot, tag, wanted) = (bank.slot(entry), u32.wrap(entry), marks.read(data_part, level))
  high: u32? = if level == 1 and bank.is_wide() { u32(entry >> 32) } else { none }
  had = bank.exchange_wide(slot, tag, high, k => last[k] == wanted)
  for k in 0..lane_count {
    row[k] = if (last[k] == wanted) & (had[k] == tag) { 0 } else { row[k] }
  }
}
