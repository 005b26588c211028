// Runs one trace through all of the report's experiments, a batch at a time.
//
// Each access is walked once. Its marks then pass through a row of stages, which hold the stores.
import ./batch { Batch, block_size }
import ./breakdowns { Breakdowns }
import ./classes { Classes }
import ./findings { Findings, LayoutCost, Sizes }
import ./given_stores { GivenWalkCache, NestedTlb }
import ./guest_stores { GuestStores, Marked }
import ./lanes { Lane, first_resized }
import ./machine { Machine }
import ./requests { Requests, Stops }
import ./resized_stores { ResizedStores }
import ./shortcuts { Shortcuts }
import ./syntax { BadLine }
import ./tally { Tally }
import ./walks { Walks }

// All that stays the same through a trace.
pub type Study {
  machine: Machine,
  shortcuts: Shortcuts,
  lanes: List<Lane>,
  classes: Classes,
  stops: Stops,
}

pub fn Study.new(take machine: Machine, shortcuts: Shortcuts) -> Study {
  all_lanes = lanes.all_lanes(shortcuts)
  Study {
    classes: Classes(machine, all_lanes),
    stops: Stops(machine, all_lanes),
    machine,
    shortcuts,
    lanes: all_lanes,
  }
}

// Each stage has to see the batches in order, and each batch has to see the stages in order.
pub type Stage =
  | guest(GuestStores)
  | resized(ResizedStores)
  | nested_tlb(NestedTlb)
  | host_walk(GivenWalkCache)
  | tally(Tally)

pub fn Study.new_stages(self) -> List<Stage> {
  [
    :guest(GuestStores(@shortcuts, @lanes, @classes)),
    :resized(ResizedStores(@shortcuts, @machine, @lanes)),
    :nested_tlb(NestedTlb(@shortcuts.nested_tlb, @machine, @lanes)),
    :host_walk(GivenWalkCache(@shortcuts.host_walk, @machine, @lanes)),
    :tally(Tally(@classes.starts.size)),
  ]
}

// One batch on its way through the stages. It can be used again for another.
pub type Work {
  pub readonly batch: Batch = Batch.new(),
  walks: Walks = Walks.new(),
  marked: Marked = Marked.new(),
  requests: Requests = Requests.new(),
}

pub fn Work.new() -> Work { Work {} }

// Reads and walks some lines of the trace, which have at most `lanes.most_accesses` accesses.
pub fn Study.begin(self, text: [u8], edit work: Work) fails BadLine {
  work.batch.parse(text)
  work.walks.run(@machine, @classes, work.batch)
}

// Where `new_stages` puts the resized stores.
const resized_position = 1

// Does what the stage at this position needs, but which can be done before its turn.
pub fn Study.prepare(self, position: Int, edit work: Work) {
  if position == resized_position {
    work.requests.list(@stops, work.walks, work.marked.asking[..work.walks.size / block_size])
  }
}

pub fn Study.run(self, edit stage: Stage, edit work: Work) {
  batch = work.batch
  walks = work.walks
  match edit stage {
    :guest(stores) => stores.run(@classes, batch.padded().0, walks.classes(), edit work.marked)
    :resized(stores) => stores.run(@machine, @lanes, walks.gigabytes, work.requests.items())
    :nested_tlb(tlb) => tlb.run(walks, edit work.marked.given[..walks.size])
    :host_walk(cache) => cache.run(@machine, @lanes, walks, edit work.marked.given[..walks.size])
    :tally(tally) => tally.add(walks.classes()[..batch.size], work.marked.given[..batch.size])
  }
}

pub fn Study.findings(self, stages: [Stage]) -> Findings {
  claim result.is_consistent() and result.shortcuts == @shortcuts

  [:guest(guest), :resized(resized), _, _, :tally(tally)] =
    stages else panic("the stages are this study's")

  Breakdowns { plain, helped } = Breakdowns(@classes, tally)
  var mixes = List<(Shortcuts, Int)>()
  for mix in @shortcuts.mixes() {
    // Two of the mixes have tables of their own, whose totals they share.
    reads = if mix == Shortcuts {} {
      plain.reads.total
    } else if mix == @shortcuts {
      helped.reads.total
    } else {
      @reads_with(mix, guest, tally)
    }

    mixes.push((mix, reads))
  }

  var layouts = List<(Sizes, LayoutCost)>()
  for at, sizes in lanes.all_sizes() {
    k = first_resized + at
    tables = @machine.table_count(@lanes[k].guest, @lanes[k].host) else continue
    without = breakdowns.unhelped_reads(@classes.starts, tally, k)
    layouts.push((sizes, LayoutCost { tables, without, using: guest.reads[k] + resized.reads[k] }))
  }

  Findings {
    shortcuts: @shortcuts,
    accesses_by_group: breakdowns.accesses_by_group(@classes, tally),
    plain,
    helped,
    mixes,
    given_tables: @machine.guest.table_count + @machine.host.table_count,
    resized: layouts,
    left_out: @machine.left_out,
  }
}

// A mix with neither of the host's stores is counted in a lane that has the same guest stores.
fn Study.reads_with(self, mix: Shortcuts, guest: GuestStores, tally: Tally) -> Int {
  for k, lane in @lanes[..first_resized] {
    if lane.shortcuts == mix { return tally.reads[k] }
    if (Shortcuts { ..lane.shortcuts, nested_tlb: 0, host_walk: 0 }) == mix {
      return guest.reads[k]
    }
  }

  panic("every mix has a lane")
}
