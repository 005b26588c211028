import ./worlds { layers_of }

pub fn tables_in(built: Tables) -> Int { built.entries.size / entries_per_table }

// The guest has one page, so it needs four tables.
fn guest_tables(host_lines: Str, max_tables: Int = 99) -> GuestTables {
  layers = layers_of("guest 5000 77000 4K 4K rw\n{host_lines}")
  GuestTables.build(layers.guest, layers.host, layers.tables_start, max_tables)
}

test "tables skip holes, unreadable pages and frames that are taken" {
  guest = guest_tables("""
    tables 2000
    host 1000 a1000 8K 4K r
    host 4000 b0000 4K 4K wx
    host 5000 a2000 8K 4K r
    host 9000 10000 64K 4K r
    """)

  expect guest.root == 0x2000 and tables_in(guest.tables) == 4
  expect guest.read(0xa2000, 0) == Entry.to_table(0x6000)
  expect guest.read(0xa3000, 0) == Entry.to_table(0x9000)
  expect guest.read(0x10000, 0) == Entry.to_table(0xa000)
  expect guest.read(0x11000, 5) == Entry.to_page(0x77000, 3)
}

test "the host's tables are out of every mapping's reach" {
  line = "host 40000000 fffffc0000000 1G 1G r"
  host = HostTables.build(layers_of(line).host, 2)

  expect tables_in(host.tables) == 2
  expect host.read(host_root, 0) == Entry.to_table(host_root + 0x1000)
  expect host.read(host_root + 0x1000, 1) == Entry.to_page(0xf_ffff_c000_0000, 1)
}

test "tables that have nowhere to go are refused" {
  expect guest_tables("") fails BuildError.no_room(4, 0)
  expect guest_tables("host 0 0 8K 4K r\nhost 2000 0 12K 4K r") fails BuildError.no_room(4, 3)
  expect guest_tables("host 0 0 16K 4K r\ntables 1000") fails BuildError.no_room(4, 3)
  expect guest_tables("host 1000 0 1M 4K r\ntables 0") fails BuildError.start_unreadable(0)
  expect guest_tables("host 0 0 1M 4K w\ntables 0") fails BuildError.start_unreadable(0)
  expect guest_tables("host 0 0 1M 4K r", max_tables: 3) fails BuildError.too_many_tables(4)
  expect tables_in(guest_tables("host 0 0 16K 4K r", max_tables: 4).tables) == 4
}

test "a count in a message has a plural noun unless it's 1" {
  count = each(1, 2, 11, 1001)
  ending = if count == 1 { "" } else { "s" }
  expect "{BuildError.no_room(count, 0)}".contains("need {count} page{ending} that")
  expect "{BuildError.no_room_to_move(count, :host_physical)}".contains(" page{ending} above")
}
