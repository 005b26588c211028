// Chooses the regions that are most worth moving, and finds out what moving them would save.
import cores
import ./ledger { Cost, Ledger }
import ./machine { Machine }
import ./mapping_file
import ./moves
import ./pieces { Pieces }
import ./ratios
import ./regions { Obstacle, RegionStart, Survey }
import ./relay
import ./shortcuts { Shortcuts }
import ./study { Study }
import ./syntax { address_text }

// Returns the plan's text, which can be appended to the mappings. It reads the trace once to choose
// the moves, and again to try them. It takes the mappings, so that it can add to them without a
// copy.
pub fn make(
  take mappings: List<u8>,
  take trace: Pieces,
  most_moves: Int,
  shortcuts: Shortcuts,
  max_tables: Int,
) -> Text {
  chosen = choose(count_regions(mappings, edit trace, shortcuts, max_tables), most_moves)

  // Without this, appending the plan would join its first line to the mappings' last.
  line_end = if mappings.ends_with("\n") { "" } else { "\n" }
  opening = line_end + move_lines(chosen)
  if chosen.moves.is_empty() { return opening + closing_lines(chosen, none) }

  // The moves are appended just as the user will do it, since they can shift the earlier ones.
  mappings.extend(opening)
  after = total_reads(mappings, trace.rewound(), shortcuts, max_tables)
  opening + closing_lines(chosen, after)
}

fn count_regions(
  mappings: [u8],
  edit trace: Pieces,
  shortcuts: Shortcuts,
  max_tables: Int,
) -> Ledger {
  file = mapping_file.parse(mappings)
  moved = file.moves.map(move => move.start)
  layers = moves.make(file, max_tables)
  study = Study(Machine.of(layers, max_tables), shortcuts)
  Ledger.of(study, Survey(layers, moved), edit trace)
}

// The report's total with shortcuts.
fn total_reads(
  take mappings: List<u8>,
  take trace: Pieces,
  shortcuts: Shortcuts,
  max_tables: Int,
) -> Int {
  file = mapping_file.parse(mappings)
  _ = take mappings  // The text may be huge, so it's freed before the tables are built.
  machine = Machine.of(moves.make(file, max_tables), max_tables)
  relay.run(Study(machine, shortcuts), trace, cores.count()).helped.reads.total
}

data Row { start: RegionStart, cost: Cost }

data Plan {
  moves: List<Row>,  // costliest first
  not_chosen: Cost,
  refused: [Cost; 5],  // by an obstacle's position
  total: Cost,
}

spec fn Plan.adds_up(self) -> Bool {
  @total.accesses
      == @moves.sum(row => row.cost.accesses)
        + @not_chosen.accesses
        + @refused.sum(cost => cost.accesses)
    and @total.reads
      == @moves.sum(row => row.cost.reads) + @not_chosen.reads + @refused.sum(cost => cost.reads)
}

// It has more reads than the other region, or as many and a lower address.
spec fn Row.outranks(self, start: u64, cost: Cost) -> Bool {
  @cost.reads > cost.reads or (@cost.reads == cost.reads and @start < start)
}

fn choose(counted: Ledger, most_moves: Int) -> Plan {
  require most_moves >= 1
  claim result.adds_up() and result.total == counted.total and result.refused == counted.refused
  claim result.moves.size == min(most_moves, counted.movable.size)
  claim every row in result.moves { counted.movable.get(row.start) == row.cost }

  // Each move outranks those listed after it, and every region that isn't chosen.
  claim every j, later in result.moves {
    every i in 0..j { result.moves[i].outranks(later.start, later.cost) }
  }

  claim every start, cost in counted.movable {
    result.moves.has(Row { start, cost }) or every row in result.moves { row.outranks(start, cost) }
  }

  var rows = counted.movable.map((start, cost) => Row { start, cost })
  rows.sort_by(row => (-row.cost.reads, row.start))
  others = rows.split_off(min(most_moves, rows.size))
  Plan {
    moves: rows,
    not_chosen: Cost {
      accesses: others.sum(row => row.cost.accesses),
      reads: others.sum(row => row.cost.reads),
    },
    refused: counted.refused,
    total: counted.total,
  }
}

// Lines for the mapping file.
fn move_lines(chosen: Plan) -> Text {
  chosen.moves.map(row => "move {address_text(row.start)}  # {cost_text(row.cost)}\n").join("")
}

// The comments that follow the moves. There are no `reads_after` if nothing was chosen.
fn closing_lines(chosen: Plan, reads_after: Int?) -> Text {
  proved require chosen.adds_up()

  var text = ""
  if chosen.not_chosen.accesses > 0 { text.add("# not chosen: {cost_text(chosen.not_chosen)}\n") }
  for obstacle in Obstacle.all {
    cost = chosen.refused[Int(obstacle)]
    if cost.accesses > 0 { text.add("# {obstacle.label}: {cost_text(cost)}\n") }
  }

  text.add("# total: {cost_text(chosen.total)}\n")
  after = reads_after else return text + "# nothing to move\n"
  removed = ratios.removed_text(chosen.total.reads, after)
  text + "# after the moves: {after.with_noun("read")}, {removed} removed\n"
}

fn cost_text(cost: Cost) -> Text {
  "{cost.accesses.with_noun("access", "accesses")}, {cost.reads.with_noun("read")}"
}
