// Counts a trace's accesses and their reads: by region where that can be moved, and otherwise by
// what's in the way.
//
// Each region that can be moved has a level-1 table to itself in one layer or the other. So the
// mappings limit how much is kept, and the trace doesn't.
import ./pieces { Piece, Pieces }
import ./regions { Obstacle, RegionStart, Survey }
import ./study { Study, Work }
import ./syntax { BadLine }

pub data Cost { accesses: Int = 0, reads: Int = 0 }

fn Cost.add(edit self, reads: Int) {
  @accesses += 1
  @reads += reads
}

pub type Ledger {
  pub readonly movable: Map<RegionStart, Cost> = Map(),
  pub readonly refused: [Cost; 5] = [Cost {}; 5],  // by an obstacle's position
  pub readonly total: Cost = Cost {},
  recent_obstacles: Map<RegionStart, Obstacle> = Map(),
}
  claim @total.accesses
    == @movable.values().sum(cost => cost.accesses) + @refused.sum(cost => cost.accesses)
  claim @total.reads == @movable.values().sum(cost => cost.reads) + @refused.sum(cost => cost.reads)

pub fn Ledger.new() -> Ledger { Ledger {} }

pub fn Ledger.add(edit self, survey: Survey, address: u64, reads: Int) {
  claim @total.accesses == old @total.accesses + 1 and @total.reads == old @total.reads + reads

  start = regions.start_of(address)
  if edit @movable.get(start) is some(cost) {
    cost.add(reads)
  } else if obstacle_in(survey, start, edit @recent_obstacles) is some(obstacle) {
    @refused[Int(obstacle)].add(reads)
  } else {
    @movable[start] = Cost { accesses: 1, reads }
  }

  @total.add(reads)
}

// A trace can touch any number of regions that can't be moved, so they're forgotten once there's
// one for each line of the mappings. Judging them again then costs about a line for each.
fn obstacle_in(
  survey: Survey,
  start: RegionStart,
  edit recent: Map<RegionStart, Obstacle>,
) -> Obstacle? {
  if recent.get(start) is some(known) { return known }
  _ = survey.judge(start) catch obstacle {
    if recent.size >= survey.line_count() { recent.clear() }
    recent[start] = obstacle
    return obstacle
  }

  none
}

// Runs the trace through the report's own stages, on one core.
pub fn Ledger.of(study: Study, survey: Survey, edit input: Pieces) -> Ledger {
  var ledger = Ledger.new(), stages = study.new_stages(), work = Work.new(), piece = Piece.new()
  var lines_before = 0
  while input.next(edit piece) {
    study.run_piece(piece.without_byte_order_mark(), edit stages, edit work) catch bad {
      fail BadLine { ..bad, number: lines_before + bad.number }
    }

    lines_before += work.batch.line_count
    for n, address in work.batch.padded().0[..work.batch.size] {
      ledger.add(survey, address, work.helped_reads(n))
    }
  }

  found = study.findings(stages)
  if ledger.total != (Cost { accesses: found.access_count(), reads: found.helped.reads.total }) {
    panic("a plan's total is the report's")
  }

  ledger
}
