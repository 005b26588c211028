// The nested TLB and the host's walk cache, for the lanes that have other page sizes.
//
// A page's size differs from lane to lane, so each request goes to the bank of every size.
import cpu/simd512
import ./bank { Bank, Key }
import ./host_cache { HostWalkCache, prefix_of }
import ./lanes { Lane, Row, first_resized, has_lane, lane_count }
import ./machine { Machine }
import ./marks { Marks, data_part, is_within, read_count }
import ./paging { Level }
import ./requests { Request, cost, landing_of, lanes_of, page_of, total_cost }
import ./shortcuts { Shortcuts }
import ./tree { Landing, landing_codes }
import ./walks { Gigabytes }

pub type ResizedStores {
  small: Bank<lane_count>,
  large: Bank<lane_count>,
  huge: Bank<lane_count>,
  cache: HostWalkCache<lane_count>,
  shortcuts: Shortcuts,
  last_reads: List<Row>,  // of each lane's walk, by a Landing's code, marked as if for the data
  pub readonly reads: [Int; lane_count] = [0; lane_count],  // the host's, and 0 in the given lanes
  pub readonly lanes: ProofOnly<List<Lane>>,
}
  claim @lanes.size == lane_count and @last_reads.size == landing_codes
  claim every code, row in @last_reads { are_last_reads(row, Landing.of_code(u32(code)), @lanes) }

spec fn are_last_reads(row: Row, landing: Landing, all_lanes: [Lane]) -> Bool {
  all_lanes.size == lane_count
    and every k, lane in all_lanes { row[k] == marks.read(data_part, landing.level(lane.host)) }
}

// A host page's key, in the bank for its size.
spec fn page_key(bank: Bank<lane_count>, page: u64, level: Level) -> Key {
  entry = prefix_of(page, level)
  high: u32? = if level == 1 and bank.is_wide() { u32(entry >> 32) } else { none }
  Key { slot: bank.slot(entry), tag: u32.wrap(entry), high }
}

// `Machine.has_wide_pages` gives the limit on a page that the host maps.
pub proof fn pages_have_their_own_keys(
  bank: Bank<lane_count>,
  page: u64,
  other: u64,
  level: Level,
) {
  require max(page, other) < if level > 1 or bank.is_wide() { 1 << 36 } else { 1 << 31 }
  claim page_key(bank, page, level).is_real()
  claim if page_key(bank, page, level).is_like(page_key(bank, other, level)) {
    prefix_of(page, level) == prefix_of(other, level)
  }
}

pub fn ResizedStores.new(
  shortcuts: Shortcuts,
  machine: Machine,
  all_lanes: [Lane],
) -> ResizedStores {
  require all_lanes.size == lane_count
  claim result.small.is_empty() and result.large.is_empty() and result.huge.is_empty()
  claim result.small.is_wide() == machine.has_wide_pages()
  claim result.lanes == all_lanes and every count in result.reads { count == 0 }

  ResizedStores {
    small: Bank(shortcuts.nested_tlb, machine.has_wide_pages()),
    large: Bank(shortcuts.nested_tlb),
    huge: Bank(shortcuts.nested_tlb),
    cache: HostWalkCache(shortcuts.host_walk),
    shortcuts,
    last_reads: List.filled_by(
      landing_codes,
      code => last_reads_at(Landing.of_code(u32(code)), all_lanes),
    ),
    lanes: proof_only(all_lanes),
  }
}

fn last_reads_at(landing: Landing, all_lanes: [Lane]) -> Row {
  require all_lanes.size == lane_count
  claim are_last_reads(result, landing, all_lanes)

  var row = [Marks(0); lane_count]
  for k, lane in all_lanes { row[k] = marks.read(data_part, landing.level(lane.host)) }
  row
}

pub fn ResizedStores.run(
  edit self,
  machine: Machine,
  all_lanes: [Lane],
  gigabytes: Gigabytes,
  all: [Request],
) {
  claim @lanes == old @lanes
  claim every k, lane in @lanes { @reads[k] <= (old @reads)[k] + total_cost(all, k, lane.host) }

  @run_all(all, @is_settled(machine, all_lanes, gigabytes))
}

// The nested TLB's 1G pages have to be settled too, in the same sense as the walk cache.
fn ResizedStores.is_settled(
  self,
  machine: Machine,
  all_lanes: [Lane],
  gigabytes: Gigabytes,
) -> Bool {
  if @shortcuts.nested_tlb == 0 or @shortcuts.host_walk == 0 or @small.is_wide() { return false }
  for k in first_resized..lane_count {
    is_lane_settled = host_cache.every_gigabyte(
      machine,
      all_lanes[k],
      gigabytes,
      (gigabyte, landing) => {
        level = landing.level(all_lanes[k].host)
        if level == 3 and landing.is_mapped() {
          @huge.holds(gigabyte, k)
        } else {
          @cache.is_settled(k, gigabyte, level)
        }
      },
    )

    if not is_lane_settled { return false }
  }

  true
}

simd fn ResizedStores.run_all(edit self, all: [Request], is_settled: Bool) {
  require all.size <= 1 << 28
  claim @lanes == old @lanes
  claim every k, lane in @lanes { @reads[k] <= (old @reads)[k] + total_cost(all, k, lane.host) }

  simd512.enable()
  var reads = [u32(0); lane_count], done = 0
  while done < all.size {
    invariant every k, lane in @lanes {
      reads[k] <= min(4 * done, total_cost(all[..done], k, lane.host))
    }

    if is_settled { done += @count_misses(all[done..], edit reads) }

    if done == all.size { break }
    left = @reads_left(all[done])
    marks.add_row(edit reads, left)
    done += 1
  }

  for k in first_resized..lane_count { @reads[k] += reads[k] }
}

// The mark of the last read of a walk that has this many.
spec fn last_of(reads: Int) -> Marks {
  match reads {
    4 => 1
    3 => 2
    2 => 4
    1 => 8
    else => 0
  }
}

inline fn ResizedStores.last_reads_of(self, request: Request) -> Row {
  claim every k, lane in @lanes { result[k] == last_of(cost(request, k, lane.host)) }

  var last = @last_reads[..landing_codes][Int(landing_of(request))]
  for k in 0..lane_count {
    last[k] = if has_lane(lanes_of(request), k) { last[k] } else { 0 }
  }

  last
}

// Once the stores are settled, each miss in the other banks costs just one read. This stops at the
// first page that the host doesn't map, and returns how many requests it took.
simd fn ResizedStores.count_misses(
  edit self,
  all: [Request],
  edit total: [u32; lane_count],
) -> Size {
  proved require every count in total { count + 4 * all.size <= 1 << 30 }
  claim result <= all.size and @lanes == old @lanes and @reads == old @reads
  claim every k, lane in @lanes {
    0 <= total[k] - (old total)[k] <= min(4 * result, total_cost(all[..result], k, lane.host))
  }

  simd512.enable()
  var reads = total, done: Size = 0
  while done < all.size and not Landing.is_hole(landing_of(all[done])) {
    invariant every k, lane in @lanes {
      0 <= reads[k] - total[k] <= min(4 * done, total_cost(all[..done], k, lane.host))
    }

    @count_miss(u32.wrap(all[done]), @last_reads_of(all[done]), edit reads)
    done += 1
  }

  total = reads
  done
}

// No bank is wide if the stores are settled, so a page's number is its tag.
inline fn ResizedStores.count_miss(edit self, page: u32, last: Row, edit reads: [u32; lane_count]) {
  spec small_key = Key { slot: (old @small).slot(page), tag: page }
  spec large_key = page_key(old @large, page, 2)
  spec table_key = (old @cache).key(page, 2)
  proved require every count in reads { count <= 1 << 30 }
  claim @lanes == old @lanes and @reads == old @reads
  claim @small.only_gained(old @small, small_key) and @large.only_gained(old @large, large_key)
  claim @cache.level2.only_gained(old @cache.level2, table_key)
  claim every k in 0..lane_count {
    misses = if last[k] == 1 and not (old @small).has(small_key, k) {
      1 + Int(not (old @cache.level2).has(table_key, k))
    } else {
      Int(last[k] == 2 and not (old @large).has(large_key, k))
    }

    reads[k] == (old reads)[k] + misses
  }

  (small, large) = (marks.read(data_part, 1), marks.read(data_part, 2))
  region = u32(prefix_of(u64(page), 2))
  had_small = @small.exchange(@small.slot(page), page, k => last[k] == small)
  had_large = @large.exchange(@large.slot(region), region, k => last[k] == large)
  had_table = @cache.level2.exchange(
    @cache.level2.slot(region),
    region,
    k => (last[k] == small) & (had_small[k] != page),
  )
  for k in 0..lane_count {
    misses_small = (last[k] == small) & (had_small[k] != page)
    reads[k] = if misses_small { reads[k] +% 1 } else { reads[k] }
    reads[k] = if misses_small & (had_table[k] != region) { reads[k] +% 1 } else { reads[k] }
    reads[k] = if (last[k] == large) & (had_large[k] != region) { reads[k] +% 1 } else { reads[k] }
  }
}

// Asks every bank, which is right whether or not the stores are settled.
inline fn ResizedStores.reads_left(edit self, request: Request) -> Row {
  claim @lanes == old @lanes and @reads == old @reads
  claim every k, lane in @lanes { read_count(result[k]) <= cost(request, k, lane.host) }

  last = @last_reads_of(request)
  page = page_of(request)
  var row = [Marks(0); lane_count]
  for k in 0..lane_count { row[k] = (0 -% last[k]) & marks.down_to(data_part, 1) }
  spec full = row

  if @shortcuts.nested_tlb > 0 and not Landing.is_hole(landing_of(request)) {
    look_for_page(edit @small, page, 1, last, edit row)
    look_for_page(edit @large, page, 2, last, edit row)
    look_for_page(edit @huge, page, 3, last, edit row)
  }

  prove every k in 0..lane_count { is_within(row[k], full[k]) }
  if @shortcuts.host_walk > 0 {
    everyone = [Marks.max_value(); lane_count]
    @cache.look(page, data_part, 2, everyone, edit row)
    prove every k in 0..lane_count { is_within(row[k], full[k]) }
    @cache.look(page, data_part, 3, everyone, edit row)
    prove every k in 0..lane_count { is_within(row[k], full[k]) }
    @cache.look(page, data_part, 4, everyone, edit row)
  }

  prove every k, lane in @lanes { read_count(row[k]) <= cost(request, k, lane.host) } by {
    marks.fewer_reads(row[k], full[k])
    walk_has_its_cost(cost(request, k, lane.host))
  }

  row
}

proof fn walk_has_its_cost(reads: Int) {
  spec full = (0 -% last_of(reads)) & marks.down_to(data_part, 1)

  require 0 <= reads <= 4

  claim read_count(full) == reads
}

inline fn look_for_page(
  edit bank: Bank<lane_count>,
  page: u64,
  level: Level,
  last: Row,
  edit row: Row,
) {
  claim bank.only_gained(old bank, page_key(old bank, page, level))
  claim (old bank).explains(old row, row, page_key(old bank, page, level))

  entry = prefix_of(page, level)
  (slot, tag, wanted) = (bank.slot(entry), u32.wrap(entry), marks.read(data_part, level))
  high: u32? = if level == 1 and bank.is_wide() { u32(entry >> 32) } else { none }
  had = bank.exchange_wide(slot, tag, high, k => last[k] == wanted)
  for k in 0..lane_count {
    row[k] = if (last[k] == wanted) & (had[k] == tag) { 0 } else { row[k] }
  }
}
