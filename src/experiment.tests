import sim
import tasks
import ./model { Model }
import ./worlds { World, with_memory }

test "accesses and reads go to the groups that the model says" (seed: u32) {
  world = World.new(seed)
  shortcuts = Shortcuts { tlb: 8, guest_walk: 2, nested_tlb: 4, host_walk: 2 }
  with_memory(world.mapping_text(), memory => {
    var experiment = Experiment(shortcuts), slow = Model(world, shortcuts)
    var accesses = [0; 11], reads = [0; 11]
    for access in world.accesses {
      outcome = model.outcome(world, access)
      position = match outcome {
        :reached(_) => {
          (guest, host) = model.page_levels(world, access.address)
          3 * (guest - 1) + (host - 1)
        }
        :guest_fault(_) => 9
        :host_fault(_, _) => 10
      }

      before = slow.reads.sum()
      slow.access(access)
      accesses[position] += 1
      reads[position] += slow.reads.sum() - before
      expect experiment.run(memory, access, outcome) == slow.reads.sum() - before
    }

    expect experiment.accesses_by_group == accesses and experiment.reads_by_group == reads
  })
}

test "a walk that disagrees with the mappings stops the run" {
  sim.allow_panics(1)
  expect tasks.isolated(() => with_memory("guest 0 0 4K 4K r\nhost 0 0 1M 4K r", memory => {
    var experiment = Experiment(Shortcuts {})
    _ = experiment.run(memory, Access { kind: :read, address: 0 }, :reached(1))
  })) fails tasks.StopReport { .. }
}
