// Each layer's tables, built with the page sizes that were given and again with each other size.
import ./findings { Sizes }
import ./layers { Layers }
import ./mappings { Layer }
import ./memory { BuildError, GuestTables, HostTables, Memory }
import ./paging { PageSize }
import ./resize
import ./worlds { layers_of }

data Built<T> { given: T, resized: Map<PageSize, T>, left_out: List<Text> }

pub type Layouts { guest: Built<GuestTables>, host: Built<HostTables> }

// It's a failure if the tables can't be built as given. Other sizes that can't are just left out.
pub fn Layouts.build(layers: Layers, max_tables: Int) -> Layouts fails BuildError {
  Layouts {
    guest: build_each("guest", layers.guest, layer => {
      GuestTables.build(layer, layers.host, layers.tables_start, max_tables)
    }),
    host: build_each("host", layers.host, layer => HostTables.build(layer, max_tables)),
  }
}

fn build_each<T: Owned>(
  side: Str,
  given: Layer,
  build: fn(Layer) -> T fails BuildError,
) -> Built<T> {
  var built = Built<T> { given: build(given), resized: Map(), left_out: [] }
  for size in PageSize.all {
    built.resized[size] = build(resize.with_pages_up_to(given, size)) catch error {
      built.left_out.push("{side} pages up to {size.label}: {error}")
      continue
    }
  }

  built
}

// Each pair of largest page sizes whose tables could be built, from the smallest up.
pub fn Layouts.sizes(self) -> List<Sizes> {
  @guest.resized.keys().flat_map(guest => @host.resized.keys().map(host => Sizes { guest, host }))
}

// Each size that couldn't be tried, with the reason.
pub fn Layouts.left_out(self) -> List<Text> { @guest.left_out + @host.left_out }

pub fn Layouts.as_given(self) -> Memory { Memory { guest: @guest.given, host: @host.given } }

pub fn Layouts.resized(self, sizes: Sizes) -> Memory {
  Memory { guest: @guest.resized[sizes.guest], host: @host.resized[sizes.host] }
}

fn layouts_of(text: Str, max_tables: Int = 9999) -> Layouts {
  Layouts.build(layers_of(text), max_tables)
}

test "no size is left out if all the tables fit" {
  layouts = layouts_of("guest 0 0 4M 2M r\nhost 0 1000 4M 4K r")
  expect layouts.sizes().size == 9 and layouts.left_out().is_empty()
}

test "a size whose tables don't fit is left out, with the reason" {
  layouts = layouts_of("guest 0 0 16M 2M r\nhost 0 0 16K 4K r\nhost 40000000 0 1G 1G -", 100)
  expect layouts.sizes().size == 4
  expect layouts.left_out() == [
    "guest pages up to 4K: the guest's tables need 11 pages that the host maps as readable, but have 4",
    "host pages up to 4K: one layer needs 517 tables, which is over --max-tables",
  ]
  expect layouts_of("guest 0 0 16M 4K r\nhost 0 0 16K 4K r") fails BuildError.no_room(11, 4)
}
