// Chooses the regions that are most worth moving.
import ./ledger { Cost, Ledger }
import ./regions { RegionStart }

pub data Row { start: RegionStart, cost: Cost }

pub data Plan {
  moves: List<Row>,  // costliest first
  not_chosen: Cost,
  refused: [Cost; 5],  // by an obstacle's position
  total: Cost,
}

pub fn choose(counted: Ledger, most_moves: Int) -> Plan {
  require most_moves >= 1

  var moves = counted.movable.map((start, cost) => Row { start, cost })
  moves.sort_by(row => (-row.cost.reads, row.start))
  others = moves.split_off(min(most_moves, moves.size))
  Plan {
    moves,
    not_chosen: Cost {
      accesses: others.sum(row => row.cost.accesses),
      reads: others.sum(row => row.cost.reads),
    },
    refused: counted.refused,
    total: counted.total,
  }
}
