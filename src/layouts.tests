import ./mapping_file

fn layouts_of(text: Str, max_tables: Int = 9999) -> Layouts {
  Layouts.build(mapping_file.parse(text), max_tables)
}

test "sizes that come to the same tables share them" {
  layouts = layouts_of("guest 0 0 4M 2M r\nhost 0 1000 4M 4K r")
  expect layouts.resized().map(((_, layout)) => layout.guest) == [1, 1, 1, 0, 0, 0, 0, 0, 0]
  expect layouts.resized().all(((_, layout)) => layout.host == 0)
  expect layouts.left_out().is_empty()
}

test "a size whose tables don't fit is left out, with the reason" {
  layouts = layouts_of("guest 0 0 16M 2M r\nhost 0 0 16K 4K r\nhost 40000000 0 1G 1G -", 100)
  expect layouts.resized().size == 4
  expect layouts.left_out() == [
    "guest pages up to 4K: the guest's tables need 11 pages that the host maps as readable, but have 4",
    "host pages up to 4K: one layer needs 517 tables, which is over --max-tables",
  ]
  expect layouts_of("guest 0 0 16M 4K r\nhost 0 0 16K 4K r") fails BuildError.no_room(11, 4)
}
