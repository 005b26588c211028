import ./layouts { Layouts }
import ./model { Model }
import ./resize
import ./shortcuts { Shortcuts }
import ./worlds { World, layers_of }

fn machine_of(text: Str, max_tables: Int = 99) -> Machine {
  Machine.of(layers_of(text), max_tables)
}

const one_page = "guest 5000 77000 4K 4K rw"

test "tables skip holes, unreadable pages and frames that are taken" {
  machine = machine_of("""
    {one_page}
    tables 2000
    host 1000 a1000 8K 4K r
    host 4000 b0000 4K 4K wx
    host 5000 a2000 8K 4K r
    host 200000 0 2M 2M w
    host 400000 0 2M 2M r
    """)

  expect machine.homes.map(home => (home.page, home.landing.given))
    == [(2, 1), (6, 1), (0x400, 2), (0x401, 2)]
}

test "it refuses and leaves out what the plain tables do, for the same reasons" {
  guest = each(one_page, "", "guest 0 0 16M 2M r", "guest 0 0 1G 1G r", "guest 0 0 1G 4K r")
  host = each(
    "",
    "host 0 0 8K 4K r\nhost 2000 0 12K 4K r",
    "host 0 0 16K 4K r\nhost 40000000 0 1G 1G -",
    "host 0 0 16K 4K r\ntables 1000",
    "host 1000 0 1M 4K r\ntables 0",
    "host 0 0 2M 2M w\ntables 1000",
    "host 0 0 1G 1G r\ntables 3fffc000",
    "host 0 0 1G 4K r",
    "host 0 0 1G 4K w",
  )
  layers = layers_of("{guest}\n{host}")
  expected = Layouts.build(layers, 100) catch error {
    expect (Machine.of(layers, 100).left_out.join("") catch found { "{found}" }) == "{error}"
    return
  }

  expect Machine.of(layers, 100).left_out == expected.left_out()
}

test "a route's tables are where the model puts them" (seed: u32, size: PageSize) {
  world = World.new(seed)
  layers = world.layers()
  machine = Machine.of(layers, 16_384)
  resized = World { ..world, guest: worlds.lines_of(resize.with_pages_up_to(layers.guest, size)) }
  for (sizing, sized_world) in [(Sizing.given, world), (Sizing.up_to(size), resized)] {
    slow = Model(sized_world, Shortcuts {})
    for access in world.accesses.filter(each_access => paging.is_canonical(each_access.address)) {
      var number = Int(machine.route_at[machine.guest.walk(access.address).0])
      if machine.routes[number].landing?.given == 3
          and machine.routes[number].landing?.largest == 3 {
        number += paging.entry_index(access.address, 2)
      }

      for level in 1..=4 {
        home = machine.home(machine.routes[number], sizing, level)
        expect home.map(found => found.page * 4096) == slow.home(access.address, level)
      }
    }
  }
}
