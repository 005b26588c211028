// Sets up a generated world's walks, for testing one store at a time against the model.
import ./batch { Batch }
import ./classes { Classes }
import ./findings { Findings }
import ./guest_stores { GuestStores, Marked }
import ./lanes { Lane }
import ./machine { Machine }
import ./mappings { Layer }
import ./marks { Marks }
import ./model { Model }
import ./reads
import ./resize
import ./shortcuts { Shortcuts }
import ./store { SlotCount }
import ./study { Study, Work }
import ./tree { Sizing }
import ./walks { Walks }
import ./worlds { Line, World }

// The small stores are always pushing entries out.
pub table Slots | count: SlotCount {
  off           | 0
  one           | 1
  two           | 2
  usual         | 16
  many          | 64
}

pub fn shortcuts_of(slots: [Slots; 4]) -> Shortcuts {
  Shortcuts {
    tlb: slots[0].count,
    guest_walk: slots[1].count,
    nested_tlb: slots[2].count,
    host_walk: slots[3].count,
  }
}

pub data Bench {
  world: World,
  machine: Machine,
  lanes: List<Lane>,
  classes: Classes,
  batch: Batch,
  walks: Walks,
}

pub fn Bench.new(seed: u32, shortcuts: Shortcuts) -> Bench {
  Bench.of(if seed % 2 == 0 { World.new(seed) } else { World.small(seed) }, shortcuts)
}

pub fn Bench.of(take world: World, shortcuts: Shortcuts) -> Bench {
  machine = Machine.of(world.layers(), 16_384)
  all_lanes = lanes.all_lanes(shortcuts)
  classes = Classes(machine, all_lanes)
  var batch = Batch.new(), walks = Walks.new()
  batch.parse(world.trace_text())
  walks.run(machine, classes, batch)
  Bench { world, machine, lanes: all_lanes, classes, batch, walks }
}

pub fn Bench.after_guest_stores(self) -> Marked {
  var stores = GuestStores(@lanes[lanes.helped_lane].shortcuts, @lanes, @classes)
  var marked = Marked.new()
  stores.run(@classes, @batch.padded().0, @walks.classes(), edit marked)
  marked
}

fn sized(layer: Layer, sizing: Sizing) -> List<Line> {
  worlds.lines_of(
    if sizing.largest is some(size) { resize.with_pages_up_to(layer, size) } else { layer }
  )
}

// The world with one lane's page sizes.
pub fn Bench.world_in(self, lane: Int) -> World {
  layers = @world.layers()
  guest = sized(layers.guest, @lanes[lane].guest)
  World { ..@world, guest, host: sized(layers.host, @lanes[lane].host) }
}

// Expects each access in a lane to be left with the reads that the model makes, at every level.
pub fn Bench.expect_model_reads(self, found: [Marks], lane: Int, shortcuts: Shortcuts) {
  var slow = Model(@world_in(lane), shortcuts)
  var counted = List.filled(12, 0)
  for n, access in @world.accesses {
    slow.access(access)
    for part in 0..=marks.guest_part {
      for level in 1..=4 {
        is_read = found[n] & marks.read(part, level) != 0
        counted[reads.position(marks.purpose(part), level)] += Int(is_read)
      }
    }

    expect counted == slow.reads
  }
}

// Cuts the trace into batches of this many accesses.
pub fn findings_of(
  world: World,
  shortcuts: Shortcuts,
  max_tables: Int,
  batch_size: Int,
) -> Findings {
  study = Study(Machine.of(world.layers(), max_tables), shortcuts)
  var stages = study.new_stages(), work = Work.new()
  for accesses in world.accesses.chunks(batch_size) {
    study.run_piece(World { ..world, accesses }.trace_text(), edit stages, edit work)
  }

  study.findings(stages)
}
