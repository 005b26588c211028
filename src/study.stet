// Runs one trace through all of the report's experiments, a batch at a time.
//
// `--each` makes every walk in full, one read after another. The report counts the same reads, but
// shares the work among its 28 combinations of page sizes and shortcuts:
// - Mappings never change, so the host's walks for the guest's tables are made once for each extent
//   of guest addresses (machine.stet). Tables for other page sizes are numbered, but not built.
// - Each access is walked through the tables once (walks.stet). That gives a mark for each read
//   that each combination would make (classes.stet).
// - The combinations lie side by side in the lanes of a vector. The marks pass through a row of
//   stages, which hold the stores. Each store is tried in all lanes at once, and a hit clears the
//   marks of the reads that it skips.
// - Pieces of the trace pass through those stages in order, on several cores (relay.stet).
part proofs/study

import ./batch { Batch, block_size }
import ./breakdowns { Breakdowns, count_in_group, full_reads, total_made }
import ./classes { Classes, Start, ending_of, full_walk }
import ./findings { Findings, Group, LayoutCost, Sizes, is_group_of }
import ./given_nested_tlb { NestedTlb }
import ./given_walk_cache { GivenWalkCache }
import ./guest_stores {
  Asking, GuestStores, Marked, are_left_of, counted_in, is_left_of, most_counted,
}
import ./lanes { Half, Lane, first_resized, helped_lane, lane_count }
import ./machine { Machine }
import ./marks { Marks, is_within, read_count }
import ./paging { Access }
import ./requests { Requests, Stops, most_cost, most_total }
import ./resized_stores { ResizedStores }
import ./shortcuts { Shortcuts }
import ./syntax { BadLine }
import ./tally { Seen, Tally, reads_left }
import ./tree { Landing, Sizing }
import ./walks { Walks, class_has_the_right_group, class_has_the_right_marks }

// All that stays the same through a trace.
pub type Study {
  pub readonly machine: Machine,
  shortcuts: Shortcuts,
  lanes: List<Lane>,
  classes: Classes,
  stops: Stops,
}
  claim lanes.are_lanes(@lanes)
    and @classes.are_for(@machine, @lanes)
    and @stops.are_for(@machine, @lanes)

pub fn Study.new(take machine: Machine, shortcuts: Shortcuts) -> Study {
  claim result.machine.guest.mappings == machine.guest.mappings
  claim result.machine.host.mappings == machine.host.mappings

  all_lanes = lanes.all_lanes(shortcuts)
  Study {
    classes: Classes(machine, all_lanes),
    stops: Stops(machine, all_lanes),
    machine,
    shortcuts,
    lanes: all_lanes,
  }
}

// Each batch has to see the stages in this order, which is also their order in a list of them.
type StageName = guest | resized | nested_tlb | host_walk | tally

// Each stage has to see the batches in order.
pub type Stage =
  | guest(GuestStores)
  | resized(ResizedStores)
  | nested_tlb(NestedTlb)
  | host_walk(GivenWalkCache)
  | tally(Tally)

pub fn Study.new_stages(self) -> List<Stage> {
  claim @are_in_step(result) and @has_seen(result, [])

  List.filled_by(StageName.all.size, position => @new_stage(StageName.all[position]))
}

fn Study.new_stage(self, name: StageName) -> Stage {
  match name {
    :guest => :guest(GuestStores(@shortcuts, @lanes, @classes))
    :resized => :resized(ResizedStores(@shortcuts, @machine, @lanes))
    :nested_tlb => :nested_tlb(NestedTlb(@shortcuts.nested_tlb, @machine, @lanes))
    :host_walk => :host_walk(GivenWalkCache(@shortcuts.host_walk, @machine, @lanes))
    :tally => :tally(Tally(@classes.starts.size))
  }
}

fn stage_in(stages: [Stage], name: StageName) -> read Stage? { stages.get(Int(name)) }

// One batch on its way through the stages. It can be used again for another.
pub type Work {
  pub readonly batch: Batch = Batch.new(),
  walks: Walks = Walks.new(),
  marked: Marked = Marked.new(),
  requests: Requests = Requests.new(),
}

pub fn Work.new() -> Work { Work {} }

// The reads that one access made with all the shortcuts, once it has been through every stage.
pub fn Work.helped_reads(self, n: Int) -> Int {
  require 0 <= n < @batch.size

  @marked.given[n][helped_lane].count_ones()
}

// Reads and walks some lines of the trace, which have at most `lanes.most_accesses` accesses.
pub fn Study.begin(self, text: [u8], edit work: Work) fails BadLine {
  claim if succeeds { @are_walks_of(work.walks, work.batch) }

  work.batch.parse(text)
  work.walks.run(@machine, @classes, work.batch)
}

// Does what the stage at this position needs, but which can be done before its turn.
pub fn Study.prepare(self, position: Int, edit work: Work) {
  if position == Int(StageName.resized) {
    work.requests.list(@stops, work.walks, work.marked.asking[..work.walks.size / block_size])
  }
}

pub fn Study.run(self, edit stage: Stage, edit work: Work) {
  batch = work.batch
  walks = work.walks
  match edit stage {
    :guest(stores) => stores.run(@classes, batch.padded().0, walks.classes(), edit work.marked)
    :resized(stores) => stores.run(@machine, @lanes, walks.gigabytes, work.requests.items())
    :nested_tlb(tlb) => tlb.run(walks, edit work.marked.given[..walks.size])
    :host_walk(cache) => cache.run(@machine, @lanes, walks, edit work.marked.given[..walks.size])
    :tally(tally) => tally.add(walks.classes()[..batch.size], work.marked.given[..batch.size])
  }
}

// Takes some lines through every stage on one core. The proofs about a whole trace are about this,
// and the relay's tests expect its findings, whichever cores make the same calls.
pub fn Study.run_piece(self, text: [u8], edit stages: [Stage], edit work: Work) fails BadLine {
  proved require @are_in_step(stages)
  claim @are_in_step(stages)
  claim every earlier: List<Access> {
    every added: List<Access> {
      if succeeds and @has_seen(old stages, earlier) and work.batch.has(added) {
        @has_seen(stages, earlier + added)
      }
    }
  }

  @begin(text, edit work)
  spec (batch, walks) = (work.batch, work.walks)
  spec var history = [work.marked][..]
  for position in 0..stages.size {
    // The stages so far have each run once, on this batch, and have only changed its marks.
    invariant identical(work.batch, batch)
      and identical(work.walks, walks)
      and @have_run(batch, walks, history, old stages, stages)
    invariant history.size == position + 1 and identical(history[position], work.marked)

    @take_turn(position, edit stages[position], edit work)
    spec history = history + [work.marked]
  }

  proof piece_keeps_step(self, batch, walks, history, old stages, stages)
}

fn Study.take_turn(self, position: Int, edit stage: Stage, edit work: Work) {
  claim identical(work.batch, old work.batch) and identical(work.walks, old work.walks)
  claim if (position == Int(StageName.resized)) == ((old stage) is :resized(_)) {
    @has_run(work.batch, work.walks, old work.marked, work.marked, old stage, stage)
  }

  @prepare(position, edit work)
  @run(edit stage, edit work)
}

pub fn Study.findings(self, stages: [Stage]) -> Findings {
  claim result.is_consistent() and result.shortcuts == @shortcuts
  claim if @are_in_step(stages) { result.shortcuts_add_no_reads() }
  claim every accesses: List<Access> {
    if @has_seen(stages, accesses) {
      result.counts(@machine.guest.mappings, @machine.host.mappings, accesses)
    }
  }

  some(:guest(guest)) = stage_in(stages, :guest) else panic("they're this study's")
  some(:resized(resized)) = stage_in(stages, :resized) else panic("they're this study's")
  some(:tally(tally)) = stage_in(stages, :tally) else panic("they're this study's")

  Breakdowns { plain, helped } = Breakdowns(@classes, tally)
  proof if @are_in_step(stages) { given_lanes_add_up(@classes.starts, tally.seen) }
  var mixes = List<(Shortcuts, Int)>()
  for mix in @shortcuts.mixes() {
    // No lane has counted more than its full walks make, whichever lane a row is taken from.
    invariant not @are_in_step(stages) or every (_, reads) in mixes { reads <= plain.reads.total }

    // Two of the mixes have tables of their own, whose totals they share.
    reads = if mix == Shortcuts {} {
      plain.reads.total
    } else if mix == @shortcuts {
      helped.reads.total
    } else {
      @reads_with(mix, guest, tally)
    }

    mixes.push((mix, reads))
  }

  var layouts = List<(Sizes, LayoutCost)>()
  for at, sizes in lanes.all_sizes() {
    // The same holds for each choice of page sizes.
    invariant not @are_in_step(stages) or every (_, cost) in layouts { cost.using <= cost.without }

    k = first_resized + at
    tables = @machine.table_count(@lanes[k].guest, @lanes[k].host) else continue
    without = breakdowns.unhelped_reads(@classes.starts, tally, k)
    layouts.push((sizes, LayoutCost { tables, without, using: guest.reads[k] + resized.reads[k] }))
  }

  accesses_by_group = breakdowns.accesses_by_group(@classes, tally)
  prove every accesses: List<Access> {
    if @has_seen(stages, accesses) {
      every group: Group {
        accesses_by_group[group.position()] == accesses.count(
          access => is_group_of(group, @machine.guest.mappings, @machine.host.mappings, access)
        )
      }
    }
  } by {
    groups_are_counted(self, tally.seen, accesses)
  }

  Findings {
    shortcuts: @shortcuts,
    accesses_by_group,
    plain,
    helped,
    mixes,
    given_tables: @machine.guest.table_count + @machine.host.table_count,
    resized: layouts,
    left_out: @machine.left_out,
  }
}

// A mix with neither of the host's stores is counted in a lane that has the same guest stores.
fn Study.reads_with(self, mix: Shortcuts, guest: GuestStores, tally: Tally) -> Int {
  claim any k in 0..first_resized { result == tally.reads[k] or result == guest.reads[k] }

  for k, lane in @lanes[..first_resized] {
    if lane.shortcuts == mix { return tally.reads[k] }
    if (Shortcuts { ..lane.shortcuts, nested_tlb: 0, host_walk: 0 }) == mix {
      return guest.reads[k]
    }
  }

  panic("every mix has a lane")
}
