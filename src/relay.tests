// A simulation tries more orders of the cores when each run is short. So the studies are constants,
// each piece is only a few lines, and a core soon goes to sleep.
import ./benches { findings_of }
import ./machine { Machine }
import ./shortcuts { Shortcuts }
import ./study { Work }
import ./worlds { World, layers_of }

// Each read gets one part, which so becomes one piece.
shared type Parts { left: List<Text> }

Parts is Stdin {
  fn read(edit self, _max_bytes: Int) -> Stdin.read {
    if @left.is_empty() { :closed } else { :ok(@left.remove(0).into_bytes()) }
  }

  fn read_into(edit self, edit into: [u8]) -> Stdin.read_into {
    if @left.is_empty() { return :closed }
    part = @left.remove(0)
    into[..part.size].copy_from(part)
    :ok(part.size)
  }

  fn open_file(edit self) -> Stdin.open_file { :stream }
  fn stat_file(self) -> Stdin.stat_file { :stream }
}

fn race(study: Study, parts: [Text], core_count: Int = 3, tries: Int = 2) -> Findings {
  simulate(only: [], () => {
    with Stdin = Parts { left: parts } { run(study, Pieces.open(none), core_count, tries) }
  })
}

fn study_of(mapping_text: Str, shortcuts: Shortcuts) -> Study {
  Study(Machine.of(layers_of(mapping_text), 100), shortcuts)
}

const small_stores = Shortcuts { tlb: 4, guest_walk: 2, nested_tlb: 4, host_walk: 8 }
const world = World.small(5, 24)
const world_study = study_of(world.mapping_text(), small_stores)
const world_findings = findings_of(world, small_stores, 100, 24)

test "however the cores take turns, the findings are those of one" {
  parts =
    List.filled_by(4, n => World { ..world, accesses: world.accesses.chunk(n, 6) }.trace_text())
  expect race(world_study, parts) == world_findings
}

test "the first bad line is the one that's reported, and no core is left waiting" {
  parts: List<Text> = ["r 0\n#\n", "r 0\nwrong\n#\n", "wrong\n#\n", "r 0\n#\n"]
  expect race(world_study, parts) fails BadLine { number: 4, .. }
}

// With one slot in each store, and pages that share nothing but the root, the order of the
// accesses shows in every stage's counts.
const one_slot_study = study_of(
  "guest 0 10000 4K 4K r\nguest 8000000000 200000 4K 4K r\nhost 0 0 4M 4K r",
  Shortcuts { tlb: 1, guest_walk: 1, nested_tlb: 1, host_walk: 1 },
)

table Part | text: Str {
  near     | "r 0\n"
  far      | "r 8000000000\n"
  both     | "r 8000000000\nr 0\n"
  blank    | "\n"
}

type SomeParts = List<Part> where it.size <= 6
type CoreCount = Int where 1 <= it <= 4
type Tries = Int where 0 <= it <= 2

test "any number of cores finds what one does, with more pieces than jobs too" (
  parts: SomeParts,
  core_count: CoreCount,
  tries: Tries,
) {
  var stages = one_slot_study.new_stages(), work = Work.new()
  one_slot_study.run_piece(parts.map(part => part.text).join(""), edit stages, edit work)
  expect race(one_slot_study, parts.map(part => "{part.text}"), core_count, tries)
    == one_slot_study.findings(stages)
}

test "wherever the bad lines are, the first is reported" (
  before: SomeParts,
  core_count: CoreCount,
  tries: Tries,
) {
  texts = before.map(part => "{part.text}")
  number = texts.join("").count("\n") + 1
  expect race(
    one_slot_study,
    texts + ["wrong\n", "r 0\n", "wrong\n"],
    core_count,
    tries,
  ) fails BadLine { number, .. }
}
