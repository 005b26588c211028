import ./mapping_file
import ./memory { GuestTables, HostTables }
import ./model { Model }
import ./worlds { World }

fn with_memory(mapping_text: Str, body: fn(Memory)) {
  file = mapping_file.parse(mapping_text)
  guest = GuestTables.build(file.guest, file.host, file.tables_start, 9999)
  host = HostTables.build(file.host, 9999)
  body(Memory { guest, host })
}

test "g guest levels and h host levels take (g + 1)(h + 1) - 1 reads" {
  (guest_page, g) = each(("4K", 4), ("2M", 3), ("1G", 2))
  (host_page, h) = each(("4K", 4), ("2M", 3), ("1G", 2))
  text = "guest 0 0 {guest_page} {guest_page} r\nhost 0 40000000 1G {host_page} r"
  with_memory(text, memory => {
    var walker = Walker.new()
    expect walker.translate(memory, Access { kind: :read, address: 0xabc }) == :reached(0x4000_0abc)
    expect walker.reads.total == (g + 1) * (h + 1) - 1
  })
}

test "a fault costs the reads that it took to find it" {
  (address, outcome, total) = each(
    (u64(1) << 48, Outcome.guest_fault(:unmapped), 0),
    (1 << 39, :guest_fault(:unmapped), 5),
    (0x2000, :guest_fault(:unmapped), 20),
    (0x1000, :guest_fault(:denied), 20),
    (0, :host_fault(:unmapped, 1 << 30), 22),
  )
  with_memory("guest 0 40000000 4K 4K r\nguest 1000 0 4K 4K w\nhost 0 0 1M 4K r", memory => {
    var walker = Walker.new()
    expect walker.translate(memory, Access { kind: :read, address }) == outcome
    expect walker.reads.total == total
  })
}

test "results and reads match the model's" (seed: u32) {
  world = World.new(seed)
  with_memory(world.mapping_text(), memory => {
    var walker = Walker.new(), expected = Model.new(world)
    for access in world.accesses {
      expect walker.translate(memory, access) == model.outcome(world, access)
      expected.access(access)
      expect walker.reads.by_level[..] == expected.reads
    }
  })
}
