// Runs a study on several cores.
//
// One core takes a piece of the trace all the way through, so its lists stay in that core's cache.
// It's the stages that move: each is handed from one piece to the next, like a baton.
import cores
import tasks
import ./findings { Findings }
import ./pieces { Piece, Pieces }
import ./study { Stage, Study, Work }
import ./syntax { BadLine }

// Any more would only wait for the slowest stage.
const most_cores = 6

// A stage is usually free within microseconds, which is less than it takes to sleep and be woken.
const tries_before_sleeping = 2000

const handed_on = tasks.Notify.new()

// A stage, or none while it's in use, and the number of the piece whose turn it is.
data Baton { stage: Stage?, turn: Int = 0 }

type Batons { input: Pieces?, batons: List<Baton>, lines_counted: Int = 0 }

locked port Relay = Batons {
  has_input,
  take_input,
  return_input,
  has_turn,
  take_stage,
  return_stage,
  count_lines,
}

fn Batons.has_input(self) -> Bool { @input is not none }
fn Batons.take_input(edit self) -> Pieces? { @input.take() }

fn Batons.return_input(edit self, take input: Pieces) {
  @input = input
  handed_on.wake_all()
}

fn Batons.has_turn(self, at: Int, piece: Int) -> Bool { @batons[at].turn == piece }

fn Batons.take_stage(edit self, at: Int) -> Stage {
  @batons[at].stage.take() else panic("only the piece whose turn it is takes a stage")
}

fn Batons.return_stage(edit self, at: Int, take stage: Stage) {
  @batons[at] = Baton { stage, turn: @batons[at].turn + 1 }
  handed_on.wake_all()
}

// Returns how many lines came before these. A piece calls it when it has the first stage's turn.
fn Batons.count_lines(edit self, count: Int) -> Int {
  replace(edit @lines_counted, @lines_counted + count)
}

pub fn run(study: Study, take input: Pieces, core_count: Int) -> Findings {
  batons = study.new_stages().map(stage => Baton { stage })
  stage_count = batons.size
  with Relay = Batons { input, batons } {
    cores.each(min(core_count, most_cores), _ => run_pieces(study, stage_count))
    study.findings(List.filled_by(stage_count, at => Relay.take_stage(at)))
  }
}

// A core that fails keeps what it holds. That cancels the others' waits, and they just stop.
fn run_pieces(study: Study, stage_count: Int) {
  var piece = Piece.new(), work = Work.new()
  while read_piece(edit piece) {
    study.begin(piece.without_byte_order_mark(), edit work) catch bad {
      if not wait_until(() => Relay.has_turn(0, piece.number)) { return }
      fail BadLine { ..bad, number: Relay.count_lines(0) + bad.number }
    }

    for at in 0..stage_count {
      study.prepare(at, edit work)
      if not wait_until(() => Relay.has_turn(at, piece.number)) { return }
      if at == 0 { _ = Relay.count_lines(work.batch.line_count) }
      var stage = Relay.take_stage(at)
      study.run(edit stage, edit work)
      Relay.return_stage(at, stage)
    }
  }
}

// Returns false if there are no more.
fn read_piece(edit piece: Piece) -> Bool {
  while wait_until(() => Relay.has_input()) {
    var input = Relay.take_input() else continue
    has_piece = input.next(edit piece)
    Relay.return_input(input)
    return has_piece
  }

  false
}

// Returns false if it was canceled.
inline fn wait_until(is_ready: nonblocking fn() -> Bool) -> Bool {
  for _ in 0..tries_before_sleeping {
    if is_ready() { return true }
  }

  handed_on.wait_until(forever, is_ready)
}
