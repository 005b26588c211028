fn problem_in(text: Str) -> Text {
  _ = parse(text) catch bad { return "{bad.number}: {bad.problem}" }
  "none"
}

test "every part of the format" {
  file = parse("""
    # A comment, and then a blank line.

    guest ffffffffffe00000 0x200000 2M 2M xr  # the top of the address space
    host\t0x0 0x100000000 1T 1G rw-\r
    move 0x600000  # 3 accesses, 22 reads
    tables 0x3000
    move 200000 to 0xc00000
    guest 0x1000 0x5000 0x2000 4K -
    guest 0x3000 0x5000 4096 4K rwx
    """)

  expect file.unmoved.tables_start == 0x3000
  expect file.moves == [
    Move { line_number: 5, start: 0x60_0000, target: none },
    Move { line_number: 7, start: 0x20_0000, target: 0xc0_0000 },
  ]
  expect file.unmoved.guest.mappings == [
    Mapping { first: 0x1000, last: 0x2fff, target: 0x5000, page: :small, permissions: 0 },
    Mapping { first: 0x3000, last: 0x3fff, target: 0x5000, page: :small, permissions: 7 },
    Mapping {
      first: 0xffff_ffff_ffe0_0000,
      last: u64.max_value(),
      target: 0x20_0000,
      page: :large,
      permissions: 5,
    },
  ]
  expect file.unmoved.host.mappings
    == [Mapping { first: 0, last: (1 << 40) - 1, target: 1 << 32, page: :huge, permissions: 3 }]
}

test "each mistake is named, with its line" {
  (line, problem) = each(
    ("map 0 0 4K 4K r", Problem.unknown_line),
    ("guest 0 0 4K 4K", :mapping_shape),
    ("guest 0 0 4K 4K r r", :mapping_shape),
    ("tables", :tables_shape),
    ("tables 0x10", :tables_shape),
    ("tables 0x1000000000000", :past_guest_end),
    ("move", :move_shape),
    ("move 0 200000", :move_shape),
    ("move 2M", :bad_address),
    ("move 0 at 200000", :move_shape),
    ("move 0 to", :target_shape),
    ("move 0 to 200000 400000", :target_shape),
    ("move 0 to 2M", :bad_address),
    ("guest 0 z 4K 4K r", :bad_address),
    ("guest 0 0 0 4K r", :bad_length),
    ("guest 0 0 K 4K r", :bad_length),
    ("guest 0 0 99999999999T 4K r", :bad_length),
    ("guest 0 0 8K 8K r", :bad_page),
    ("guest 0 0 4K 4K rr", :bad_permissions),
    ("guest 0 0 4K 4K ro", :bad_permissions),
    ("guest 1000 0 2M 2M r", :misaligned),
    ("guest 0 1000 2M 2M r", :misaligned),
    ("host 0 0 3M 2M r", :misaligned),
    ("guest 7ffffffff000 0 8K 4K r", :not_canonical),
    ("guest ffff7ffffffff000 0 8K 4K r", :not_canonical),
    ("guest fffffffffffff000 0 8K 4K r", :not_canonical),
    ("guest 0 fffffffff000 8K 4K r", :past_guest_end),
    ("host fffffffff000 0 8K 4K r", :past_guest_end),
    ("host 0 ffffffffff000 8K 4K r", :past_host_end),
  )
  expect problem_in("\n{line}\n") == "2: {problem.message}"
}

test "the last page of each address space is allowed" {
  line = each(
    "guest 7ffffffff000 fffffffff000 4K 4K r",
    "host fffffffff000 ffffffffff000 4K 4K r",
    "move 0 to ffffffe00000",
  )
  expect problem_in(line) == "none"
}

test "the moves are kept as far as the first that's misplaced" {
  file = parse("move 0\nmove 200000 to 1000\nmove 400000\nmove 1000")
  expect file.moves == [Move { line_number: 1, start: 0, target: none }]
  expect file.misplaced_move == bad_line(2, Problem.unaligned_target.message)
}

test "nothing may be said twice" {
  expect problem_in("tables 0\ntables 0") == "2: there's already a tables line"
  expect problem_in("host 1ff000 0 4K 4K r\nguest 0 0 2M 2M r\nhost 0 0 2M 2M r")
    == "3: 0x1ff000 is also mapped by line 1"
}
