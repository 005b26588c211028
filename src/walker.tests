import ./benches { Slots, shortcuts_of }
import ./model { Model }
import ./worlds { World, with_memory }

test "g guest levels and h host levels take (g + 1)(h + 1) - 1 reads" {
  (guest_page, g) = each(("4K", 4), ("2M", 3), ("1G", 2))
  (host_page, h) = each(("4K", 4), ("2M", 3), ("1G", 2))
  text = "guest 0 0 {guest_page} {guest_page} r\nhost 0 40000000 1G {host_page} r"
  with_memory(text, memory => {
    var walker = Walker(Shortcuts {})
    expect walker.translate(memory, Access { kind: :read, address: 0xabc }) == :reached(0x4000_0abc)
    expect walker.reads.total == (g + 1) * (h + 1) - 1
  })
}

test "a fault costs the reads that it took to find it" {
  (address, outcome, total) = each(
    (u64(1) << 48, Outcome.guest_fault(:unmapped), 0),
    (1 << 39, :guest_fault(:unmapped), 5),
    (0x2000, :guest_fault(:unmapped), 20),
    (0x1000, :guest_fault(:denied), 20),
    (0, :host_fault(:unmapped, 1 << 30), 22),
  )
  with_memory("guest 0 40000000 4K 4K r\nguest 1000 0 4K 4K w\nhost 0 0 1M 4K r", memory => {
    var walker = Walker(Shortcuts {})
    expect walker.translate(memory, Access { kind: :read, address }) == outcome
    expect walker.reads.total == total
  })
}

test "what each shortcut saves, worked by hand" {
  // The trace touches one page, the page after it, and then the first again.
  (shortcuts, totals) = each(
    (Shortcuts { tlb: 2 }, [24, 24, 0]),
    (Shortcuts { tlb: 1 }, [24, 24, 24]),
    (Shortcuts { guest_walk: 1 }, [24, 5, 5]),
    (Shortcuts { nested_tlb: 16 }, [24, 8, 4]),
    (Shortcuts { host_walk: 1 }, [12, 9, 9]),
    (Shortcuts { tlb: 2, guest_walk: 1, nested_tlb: 16, host_walk: 1 }, [12, 2, 0]),
  )
  with_memory("guest 0 8000 8K 4K r\nhost 0 0 1M 4K r", memory => {
    var walker = Walker(shortcuts)
    for at, address in [u64(0), 0x1000, 0] {
      before = walker.reads.total
      expect walker.translate(memory, Access { kind: :read, address }) == :reached(address + 0x8000)
      expect walker.reads.total - before == totals[at]
    }
  })
}

test "the TLB stretches neither layer's page, and neither layer's permissions" {
  text = "guest 0 0 2M 2M rw\nhost 0 0 16K 4K r\nhost 4000 90000 4K 4K rx"
  with_memory(text, memory => {
    var walker = Walker(Shortcuts { tlb: 64, nested_tlb: 64 })
    for (kind, address, outcome) in [
      (paging.Kind.read, u64(0x4000), Outcome.reached(0x9_0000)),
      (:write, 0x4000, :host_fault(:denied, 0x4000)),
      (:execute, 0x4000, :guest_fault(:denied)),
      (:read, 0x5000, :host_fault(:unmapped, 0x5000)),
      (:read, (1 << 48) + 0x4000, :guest_fault(:unmapped)),
    ] {
      expect walker.translate(memory, Access { kind, address }) == outcome
    }
  })
}

test "results and reads match the model's, with any shortcuts" (seed: u32, slots: [Slots; 4]) {
  world = World.new(seed)
  with_memory(world.mapping_text(), memory => {
    for shortcuts in [Shortcuts {}, shortcuts_of(slots)] {
      var walker = Walker(shortcuts), expected = Model(world, shortcuts)
      for access in world.accesses {
        expect walker.translate(memory, access) == model.outcome(world, access)
        expected.access(access)
        expect walker.reads.by_level[..] == expected.reads
      }
    }
  })
}

test "a shortcut never adds a read at any level" (seed: u32, slots: [Slots; 4]) {
  world = World.new(seed)
  with_memory(world.mapping_text(), memory => {
    var walker = Walker(shortcuts_of(slots))
    for access in world.accesses {
      var plain = Walker(Shortcuts {})
      before = walker.reads.by_level
      expect walker.translate(memory, access) == plain.translate(memory, access)
      for at in 0..12 {
        expect walker.reads.by_level[at] - before[at] <= plain.reads.by_level[at]
      }
    }
  })
}
