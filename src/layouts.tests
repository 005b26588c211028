// Each layer's tables, built with the page sizes that were given and again with each other size.
import ./findings { Sizes }
import ./layers { Layers }
import ./mappings { Layer }
import ./memory { BuildError, GuestTables, HostTables, Memory }
import ./paging { PageSize }
import ./resize
import ./worlds

// Which version of each layer's tables to use. The first of each has the sizes that were given.
pub data Layout { guest: Int, host: Int }

pub const as_given = Layout { guest: 0, host: 0 }

// Sizes that come to the same tables share one version, so it's only stored and walked once.
data Versions<T> { built: List<T>, position: Map<PageSize, Int>, left_out: List<Text> }

pub type Layouts { guest: Versions<GuestTables>, host: Versions<HostTables> }

// It's a failure if the tables can't be built as given. Other sizes that can't are just left out.
pub fn Layouts.build(layers: Layers, max_tables: Int) -> Layouts fails BuildError {
  Layouts {
    guest: versions<GuestTables>(
      "guest",
      layers.guest,
      (a, b) => a.tables.entries == b.tables.entries,
      layer => {
        GuestTables.build(layer, layers.host, layers.tables_start, max_tables)
      },
    ),
    host: versions<HostTables>(
      "host",
      layers.host,
      (a, b) => a.tables.entries == b.tables.entries,
      layer => HostTables.build(layer, max_tables),
    ),
  }
}

fn versions<T: Owned>(
  side: Str,
  given: Layer,
  is_same: fn(T, T) -> Bool,
  build: fn(Layer) -> T fails BuildError,
) -> Versions<T> {
  var found = Versions<T> { built: [build(given)], position: Map(), left_out: [] }
  for size in PageSize.all {
    tables = build(resize.with_pages_up_to(given, size)) catch error {
      found.left_out.push("{side} pages up to {size.label}: {error}")
      continue
    }

    position = found.built.find_where(known => is_same(known, tables)) else found.built.size
    if position == found.built.size { found.built.push(tables) }
    found.position[size] = position
  }

  found
}

// Each pair of largest page sizes whose tables could be built, from the smallest up.
pub fn Layouts.resized(self) -> List<(Sizes, Layout)> {
  var pairs = List<(Sizes, Layout)>()
  for guest_size, guest in @guest.position {
    for host_size, host in @host.position {
      pairs.push((Sizes { guest: guest_size, host: host_size }, Layout { guest, host }))
    }
  }

  pairs
}

// Each size that couldn't be tried, with the reason.
pub fn Layouts.left_out(self) -> List<Text> { @guest.left_out + @host.left_out }

pub fn Layouts.memory(self, layout: Layout) -> Memory {
  Memory { guest: @guest.built[layout.guest], host: @host.built[layout.host] }
}

fn layouts_of(text: Str, max_tables: Int = 9999) -> Layouts {
  Layouts.build(worlds.layers_of(text), max_tables)
}

test "sizes that come to the same tables share them" {
  layouts = layouts_of("guest 0 0 4M 2M r\nhost 0 1000 4M 4K r")
  expect layouts.resized().map(((_, layout)) => layout.guest) == [1, 1, 1, 0, 0, 0, 0, 0, 0]
  expect layouts.resized().all(((_, layout)) => layout.host == 0)
  expect layouts.left_out().is_empty()
}

test "a size whose tables don't fit is left out, with the reason" {
  layouts = layouts_of("guest 0 0 16M 2M r\nhost 0 0 16K 4K r\nhost 40000000 0 1G 1G -", 100)
  expect layouts.resized().size == 4
  expect layouts.left_out() == [
    "guest pages up to 4K: the guest's tables need 11 pages that the host maps as readable, but have 4",
    "host pages up to 4K: one layer needs 517 tables, which is over --max-tables",
  ]
  expect layouts_of("guest 0 0 16M 4K r\nhost 0 0 16K 4K r") fails BuildError.no_room(11, 4)
}
