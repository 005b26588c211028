import ./benches { Bench }
import ./model
import ./shortcuts { Shortcuts }

test "each access is marked with the reads that the model makes" (seed: u32, lane: u8) {
  bench = Bench(seed, Shortcuts {})
  found = bench.walks.classes().map(class => bench.classes.starts[class].marks[lane % 16])
  bench.expect_model_reads(found, lane % 16, Shortcuts {})
}

test "each access gets the model's result" (seed: u32) {
  Bench { world, classes: all_classes, walks, .. } = Bench(seed, Shortcuts {})
  for n, access in world.accesses {
    group = all_classes.groups[walks.classes()[n]]
    match model.outcome(world, access) {
      :guest_fault(_) => expect group is :guest_faults
      :host_fault(_, address) => expect group is :host_faults and walks.pages()[n] == address >> 12
      :reached(_) => {
        expect group is :pages(guest, host)
          and (guest.level, host.level) == model.page_levels(world, access.address)
      }
    }
  }
}
