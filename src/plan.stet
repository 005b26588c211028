// Chooses the regions that are most worth moving.
import ./ledger { Cost, Ledger }
import ./regions { RegionStart }

pub data Row { start: RegionStart, cost: Cost }

pub data Plan {
  moves: List<Row>,  // costliest first
  not_chosen: Cost,
  refused: [Cost; 5],  // by an obstacle's position
  total: Cost,
}

pub spec fn Plan.adds_up(self) -> Bool {
  @total.accesses
      == @moves.sum(row => row.cost.accesses)
        + @not_chosen.accesses
        + @refused.sum(cost => cost.accesses)
    and @total.reads
      == @moves.sum(row => row.cost.reads) + @not_chosen.reads + @refused.sum(cost => cost.reads)
}

// It has more reads than the other region, or as many and a lower address.
spec fn Row.outranks(self, start: u64, cost: Cost) -> Bool {
  @cost.reads > cost.reads or (@cost.reads == cost.reads and @start < start)
}

pub fn choose(counted: Ledger, most_moves: Int) -> Plan {
  require most_moves >= 1
  claim result.adds_up() and result.total == counted.total and result.refused == counted.refused
  claim result.moves.size == min(most_moves, counted.movable.size)
  claim every row in result.moves { counted.movable.get(row.start) == row.cost }

  // Each move outranks those listed after it, and every region that isn't chosen.
  claim every j, later in result.moves {
    every i in 0..j { result.moves[i].outranks(later.start, later.cost) }
  }

  claim every start, cost in counted.movable {
    result.moves.has(Row { start, cost }) or every row in result.moves { row.outranks(start, cost) }
  }

  var moves = counted.movable.map((start, cost) => Row { start, cost })
  moves.sort_by(row => (-row.cost.reads, row.start))
  others = moves.split_off(min(most_moves, moves.size))
  Plan {
    moves,
    not_chosen: Cost {
      accesses: others.sum(row => row.cost.accesses),
      reads: others.sum(row => row.cost.reads),
    },
    refused: counted.refused,
    total: counted.total,
  }
}
