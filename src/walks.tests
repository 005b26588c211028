import ./lanes
import ./mapping_file
import ./mappings
import ./marks
import ./model { Model }
import ./reads
import ./resize
import ./shortcuts { Shortcuts }
import ./tree { Sizing }
import ./worlds { World }

fn sized(layer: mappings.Layer, sizing: Sizing) -> List<worlds.Line> {
  worlds.lines_of(
    if sizing.largest is some(size) { resize.with_pages_up_to(layer, size) } else { layer }
  )
}

test "each access is marked with the reads that the model makes" (seed: u32, number: u8) {
  world = World.new(seed)
  file = mapping_file.parse(world.mapping_text())
  machine = Machine.of(file, 16_384)
  all_lanes = lanes.all_lanes(Shortcuts {})
  all_classes = Classes(machine, all_lanes)
  var batch = Batch.new(), walks = Walks.new()
  batch.parse(world.trace_text())
  walks.run(machine, all_classes, batch)

  at = Int(number) % lanes.lane_count
  lane = all_lanes[at]
  resized = World {
    ..world,
    guest: sized(file.guest, lane.guest),
    host: sized(file.host, lane.host),
  }

  var slow = Model(resized, Shortcuts {}), counted = List.filled(12, 0)
  for n, access in world.accesses {
    slow.access(access)
    for part in 0..=5 {
      for level in 1..=4 {
        is_read = all_classes.marks[walks.classes()[n]][at] & marks.read(part, level) != 0
        counted[reads.position(marks.purpose(part), level)] += Int(is_read)
      }
    }

    expect counted == slow.reads
    group = all_classes.groups[walks.classes()[n]]
    match model.outcome(world, access) {
      :guest_fault(_) => expect group is :guest_faults
      :host_fault(_, address) => expect group is :host_faults and walks.pages()[n] == address >> 12
      :reached(_) => {
        expect group is :pages(guest, host)
          and (guest.level, host.level) == model.page_levels(world, access.address)
      }
    }
  }
}
