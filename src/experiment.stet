// One way of running a trace: a walker, with its reads sorted by the size of the pages they led to.
import ./findings { Group, group_count }
import ./memory { Memory }
import ./paging { Access, Outcome }
import ./shortcuts { Shortcuts }
import ./targets { outcome_of }
import ./walker { Walk, Walker }

fn group_of(walk: Walk) -> Group {
  if walk.sizes is some(sizes) { return :pages(sizes.guest, sizes.host) }
  if walk.outcome is :guest_fault(_) { :guest_faults } else { :host_faults }
}

// Both arrays go by a group's position.
pub type Experiment {
  pub readonly walker: Walker,
  pub readonly accesses_by_group: [Int; group_count],
  pub readonly reads_by_group: [Int; group_count],
}
  claim @reads_by_group.sum() == @walker.reads.total

pub fn Experiment.new(shortcuts: Shortcuts) -> Experiment {
  claim every memory: Memory {
    memory.guest.host != memory.host.tables.mappings or result.walker.is_true_to(memory)
  }

  Experiment {
    walker: Walker(shortcuts),
    accesses_by_group: [0; group_count],
    reads_by_group: [0; group_count],
  }
}

// Walks the tables for one access, and returns how many reads that took. `expected` is what the
// mappings say. The walk is proved to agree, and the tests that count on this walker check that
// too.
pub fn Experiment.run(edit self, memory: Memory, access: Access, expected: Outcome) -> Int {
  proved require @walker.is_true_to(memory)
  proved require expected
    == outcome_of(memory.guest.tables.mappings, memory.host.tables.mappings, access)
  claim @walker.is_true_to(memory)
  claim @accesses_by_group.sum() == old @accesses_by_group.sum() + 1
  claim @walker.reads.total == old @walker.reads.total + result

  before = @walker.reads.total
  walk = @walker.translate(memory, access)
  if walk.outcome != expected { panic("a walk disagrees with the mappings") }

  reads = @walker.reads.total - before
  position = group_of(walk).position()
  @accesses_by_group[position] += 1
  @reads_by_group[position] += reads
  reads
}
