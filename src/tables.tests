import ./worlds { layers_of }

fn guest_of(text: Str) -> Layer { layers_of(text).guest }

test "a table is counted once, however many mappings share it" {
  expect count(guest_of("")) == 1
  expect count(guest_of("guest 0 0 1G 1G r")) == 2
  expect count(guest_of("guest 0 0 4K 4K r\nguest 1ff000 0 4K 4K r")) == 4
  expect count(guest_of("guest 1ff000 0 8K 4K r\nguest 400000 0 2M 2M r")) == 5
  expect count(guest_of("guest 7ffffff000 0 8K 4K r")) == 7
  expect count(guest_of("guest 0 0 128T 4K r")) == 1 + (1 << 8) + (1 << 17) + (1 << 26)
}

test "the tables for three sizes of page, worked by hand" {
  layer = guest_of("""
    guest 3000 7000 8K 4K r
    guest 400000 200000 2M 2M rw
    guest ffffffffc0000000 40000000 1G 1G x
    """)

  var expected = List.filled(5 * 512, Entry.absent())
  expected[0] = Entry.to_table(0xb000)
  expected[511] = Entry.to_table(0xe000)
  expected[512] = Entry.to_table(0xc000)
  expected[2 * 512] = Entry.to_table(0xd000)
  expected[2 * 512 + 2] = Entry.to_page(0x20_0000, 3)
  expected[3 * 512 + 3] = Entry.to_page(0x7000, 1)
  expected[3 * 512 + 4] = Entry.to_page(0x8000, 1)
  expected[4 * 512 + 511] = Entry.to_page(0x4000_0000, 4)
  expect build(layer, [0xa000, 0xb000, 0xc000, 0xd000, 0xe000]).entries == expected
}
