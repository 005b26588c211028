import sim
import ./benches { Slots, findings_of, shortcuts_of }
import ./explorer { plain_findings }
import ./paging { Access }
import ./worlds { Line, World }

test "the findings are the plain walker's, however the trace is cut" (
  seed: u32,
  slots: [Slots; 4],
) {
  world = if seed % 2 == 0 { World.new(seed, 300) } else { World.small(seed, 300) }
  max_tables = sim.one_of([100, 600, 16_384])
  expect findings_of(world, shortcuts_of(slots), max_tables, sim.one_of([1, 20, 129, 300]))
    == plain_findings(world, shortcuts_of(slots), max_tables)
}

test "every set of shortcuts has a lane for each of its mixes" {
  shortcuts =
    shortcuts_of([each(:off, :two), each(:off, :two), each(:off, :two), each(:off, :usual)])
  world = World.small(3, 100)
  expect findings_of(world, shortcuts, 100, 25) == plain_findings(world, shortcuts, 100)
}

test "guest-physical pages that differ only above their lowest 32 bits aren't mixed up" {
  page = Line { from: 0, to: 0, length: 4096, level: 1, permissions: "r" }
  (near, far) = (u64(0x4001_0000), u64(0x1000_4001_0000))
  world = World {
    guest: [Line { ..page, to: near }, Line { ..page, from: 4096, to: far }],
    host: [
      Line { ..page, length: 1 << 16 },
      Line { ..page, from: near },
      Line { ..page, from: far },
    ],
    accesses: [u64(0), 4096, 0, 0, 4096].map(address => Access { kind: :read, address }),
  }

  shortcuts = Shortcuts { nested_tlb: 1024, host_walk: 16 }
  expect findings_of(world, shortcuts, 100, 5) == plain_findings(world, shortcuts, 100)
}

test "1G host pages that share a slot keep missing, though the walk cache has settled" {
  page = Line { from: 0, to: 1 << 30, length: 4096, level: 1, permissions: "r" }
  world = World {
    guest: [page, Line { ..page, from: 4096, to: 2 << 30 }],
    host: [Line { ..page, to: 0, length: 3 << 30, level: 3 }],
    accesses: List.filled_by(8, n => Access { kind: :read, address: u64(n % 2) * 4096 }),
  }

  shortcuts = Shortcuts { nested_tlb: each(1, 2, 4), host_walk: 16 }
  expect findings_of(world, shortcuts, 100, 2) == plain_findings(world, shortcuts, 100)
}

test "the TLB keeps 1G pages when no smaller size can be tried" {
  page = Line { from: 0, to: 0, length: 1 << 30, level: 3, permissions: "r" }
  accesses = [u64(0), 1 << 29].map(address => Access { kind: :read, address })
  world = World { guest: [page], host: [page], accesses }
  found = findings_of(world, Shortcuts { tlb: 64 }, 2, 2)
  expect (found.plain.reads.total, found.helped.reads.total) == (16, 8)
  expect found == plain_findings(world, Shortcuts { tlb: 64 }, 2)
}

test "guest tables beyond the gigabytes that can settle keep pushing the data's entry out" {
  page = Line { from: 0, to: 0, length: 4096, level: 1, permissions: "w" }
  room = Line { ..page, from: each(u64(62), 63, 64) << 30, length: 1 << 16, permissions: "r" }
  world = World {
    guest: [page],
    host: [page, room],
    accesses: List.filled(6, Access { kind: :write, address: 0 }),
  }

  shortcuts = Shortcuts { nested_tlb: each(0, 1), host_walk: 1 }
  expect findings_of(world, shortcuts, 100, 2) == plain_findings(world, shortcuts, 100)
}
