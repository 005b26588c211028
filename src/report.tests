import ./lanes
import ./shortcuts { Shortcuts }
import ./benches { Slots, shortcuts_of }
import ./worlds { World }

// The rows of one of the report's tables, each as the numbers that it ends with. A number that has
// a decimal point is read as thousandths.
fn numbers_in(text: Str, title: Str, columns: Int) -> List<List<Int>> {
  section = text.split_text("\n\n").first_where(part => part.starts_with(title))
    else panic("the report has that table")
  section.lines()[1..].map(line => {
    line.words().list().last_items(columns).map(word => {
      word.replace(",", "").replace(".", "").to_int() else panic("it's a number")
    })
  })
}

fn adds_up(rows: [List<Int>], column: Int) -> Bool {
  rows[..rows.size - 1].sum(row => row[column]) == rows[rows.size - 1][column]
}

test "the columns add up to their totals as they're printed" (seed: u32, size: u8) {
  world = World.new(seed, Int(size) + 1)
  shortcuts = Shortcuts { tlb: 4, guest_walk: 2, nested_tlb: 2, host_walk: 1 }
  text = summary(benches.findings_of(world, shortcuts, 200, 100))

  levels = numbers_in(text, "Reads by level", 4)
  sizes = numbers_in(text, "Reads by page size", 5)
  expect [0, 1, 2, 3].all(column => adds_up(levels, column))
  expect [0, 1, 3].all(column => adds_up(sizes, column))
  expect sizes.last() == [world.accesses.size] + levels[12]
}

test "the rankings repeat the totals, and no row has more reads with shortcuts" (
  seed: u32,
  slots: [Slots; 4],
) {
  shortcuts = shortcuts_of(slots)
  text = summary(benches.findings_of(World.new(seed, 60), shortcuts, 200, 25))
  levels = numbers_in(text, "Reads by level", 4)
  [without, _, using, _] = levels[12] else panic("a row has four numbers")
  expect ranked_reads(text, Shortcuts {}) == without and ranked_reads(text, shortcuts) == using
  expect shortcuts.mixes().all(mix => ranked_reads(text, mix) <= without)
  for row in levels + numbers_in(text, "Reads by page size", 4) { expect row[2] <= row[0] }
}

fn ranked_reads(text: Str, mix: Shortcuts) -> Int {
  row = text.lines().first_where(line => line.starts_with("  {mix.label()}  "))
    else panic("every mix is ranked")
  row.words().list().last_items(3)[0].replace(",", "").to_int() else panic("it's a number")
}

test "page sizes are ranked by their reads without shortcuts, and then by those with them" {
  sizes = lanes.all_sizes()
  found = benches.findings_of(World.small(1, 1), Shortcuts {}, 200, 1)
  costs = [(92, 1), (91, 3), (91, 2), (90, 4)]
  resized = List.filled_by(costs.size, at => {
    (sizes[at], LayoutCost { tables: 1, without: costs[at].0, using: costs[at].1 })
  })

  rows = page_size_ranking(Findings { ..found, resized, left_out: [] }).lines()[2..]
  expect rows.map(row => row.words().list().last_items(2)[0])
    == ["4.000", "2.000", "3.000", "1.000"]
}
