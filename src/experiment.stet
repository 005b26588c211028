// One way of running a trace: a walker, with its reads sorted by the size of the pages they led to.
import ./memory { Memory }
import ./paging { Access, Outcome, PageSize }
import ./shortcuts { Shortcuts }
import ./walker { Walk, Walker }

// Each access belongs to exactly one group.
pub type Group = pages(guest: PageSize, host: PageSize) | guest_faults | host_faults

const group_count = 11

pub fn Group.position(self) -> Int {
  match self {
    :pages(guest, host) => 3 * Int(guest) + Int(host)
    :guest_faults => 9
    :host_faults => 10
  }
}

pub fn all_groups() -> List<Group> {
  PageSize.all.flat_map(guest => PageSize.all.map(host => Group.pages(guest, host)))
    + [:guest_faults, :host_faults]
}

fn group_of(walk: Walk) -> Group {
  if walk.sizes is some(sizes) { return :pages(sizes.guest, sizes.host) }
  if walk.outcome is :guest_fault(_) { :guest_faults } else { :host_faults }
}

// Both arrays go by a group's position.
pub type Experiment {
  pub readonly walker: Walker,
  pub readonly accesses_by_group: [Int; group_count],
  pub readonly reads_by_group: [Int; group_count],
}
  claim @reads_by_group.sum() == @walker.reads.total

pub fn Experiment.new(shortcuts: Shortcuts) -> Experiment {
  Experiment {
    walker: Walker(shortcuts),
    accesses_by_group: [0; group_count],
    reads_by_group: [0; group_count],
  }
}

pub fn Experiment.access_count(self) -> Int { @accesses_by_group.sum() }
pub fn Experiment.read_count(self) -> Int { @walker.reads.total }

// Walks the tables for one access, and returns how many reads that took. `expected` is what the
// mappings say, so a bug in the tables or a shortcut stops the program before anything is reported.
pub fn Experiment.run(edit self, memory: Memory, access: Access, expected: Outcome) -> Int {
  claim @accesses_by_group.sum() == old @accesses_by_group.sum() + 1
  claim @walker.reads.total == old @walker.reads.total + result

  before = @walker.reads.total
  walk = @walker.translate(memory, access)
  if walk.outcome != expected { panic("a walk disagrees with the mappings") }

  reads = @walker.reads.total - before
  position = group_of(walk).position()
  @accesses_by_group[position] += 1
  @reads_by_group[position] += reads
  reads
}
