// Runs a study on several cores.
//
// Each stage is handed from one piece of the trace to the next, like a baton. A core usually takes
// one piece all the way through, so that its lists stay in that core's cache. But a core that would
// have to wait takes up any piece that can move, so a slow core doesn't set everyone's pace.
import cores
import tasks
import ./findings { Findings }
import ./pieces { Piece, Pieces }
import ./study { Stage, Study, Work }
import ./syntax { BadLine }

// Any more would only wait for the slowest stage.
const most_cores = 6

// How many more pieces may be under way than there are cores.
const extra_jobs = 2

// There's usually a task within microseconds, which is less than it takes to sleep and be woken.
const usual_tries = 4000

const agenda_changed = tasks.Notify.new()

// A stage, or none while it's in use, and the number of the piece whose turn it is.
data Baton { stage: Stage?, turn: Int = 0 }

data Job {
  core: Int,  // the last to work on it
  work: Work = Work.new(),
  piece: Int = 0,
  position: Int = 0,  // of its next stage
  bad_line: BadLine? = none,
}

type Task = read(Job, Pieces) | advance(Job, Stage) | wait | stop

type Agenda {
  input: Pieces?,  // none while it's being read, and once it has ended
  batons: List<Baton>,
  job_count: Int,
  spare: List<Job>,
  parked: List<Job> = [],  // between two stages, in the order of their pieces
  has_ended: Bool = false,
  lines_counted: Int = 0,
  accesses_read: Int = 0,
}
  // A stage moves on to the next piece only when it's returned.
  claim every method except [return_stage] {
    @batons.size == old @batons.size
      and every at, baton in @batons { baton.turn == (old @batons)[at].turn }
  }

locked port Relay = Agenda {
  has_task,
  take_task,
  return_input,
  return_stage,
  park,
  count_lines,
  accesses_read,
  take_stage,
}

fn Agenda.has_turn(self, job: Job) -> Bool { @batons[job.position].turn == job.piece }
fn Agenda.can_read(self) -> Bool { @input is not none and not @spare.is_empty() }
fn Agenda.is_done(self) -> Bool { @has_ended and @spare.size == @job_count }

fn Agenda.has_task(self) -> Bool {
  @can_read() or @is_done() or @parked.any(job => @has_turn(job))
}

fn Agenda.take_task(edit self, core: Int) -> Task {
  // A stage only goes to the piece whose turn it is, and then no other core can have it.
  claim if result is :advance(job, _) {
    @batons.get(job.position) is some(baton) and baton.turn == job.piece and baton.stage is none
  }

  own = @parked.find_where(job => job.core == core and @has_turn(job))
  if (own else @parked.find_where(job => @has_turn(job))) is some(at) {
    job = @parked.remove(at)
    stage = @take_stage(job.position)
    return :advance(Job { ..job, core }, stage)
  }

  if not @can_read() {
    return if @is_done() { :stop } else { :wait }
  }

  job = @spare.remove(@spare.find_last_where(each_job => each_job.core == core) else 0)
  :read(Job { ..job, core }, @input.take() else panic("nobody is reading"))
}

fn Agenda.take_stage(edit self, position: Int) -> Stage {
  @batons[position].stage.take() else panic("only the piece whose turn it is takes a stage")
}

fn Agenda.return_input(edit self, take input: Pieces, has_more: Bool) {
  if has_more { @input = input } else { @has_ended = true }
  agenda_changed.wake_all()
}

fn Agenda.return_stage(edit self, position: Int, take stage: Stage) {
  claim @batons.size == old @batons.size
    and every at, baton in @batons { baton.turn == (old @batons)[at].turn + Int(at == position) }

  @batons[position] = Baton { stage, turn: @batons[position].turn + 1 }
  agenda_changed.wake_all()
}

fn Agenda.park(edit self, take job: Job) {
  if job.position == 0 { @accesses_read += job.work.batch.size }
  if job.position == @batons.size {
    @spare.push(job)
  } else {
    @parked.insert(@parked.partition_point(other => other.piece < job.piece), job)
  }

  agenda_changed.wake_all()
}

fn Agenda.accesses_read(self) -> Int { @accesses_read }

// Returns how many lines came before these.
fn Agenda.count_lines(edit self, count: Int) -> Int {
  replace(edit @lines_counted, @lines_counted + count)
}

pub fn run(
  study: Study,
  take input: Pieces,
  core_count: Int,
  tries_before_sleeping: Int = usual_tries,
) -> Findings {
  claim if succeeds { result.is_consistent() }

  batons = study.new_stages().map(stage => Baton { stage })
  stage_count = batons.size
  used = min(core_count, most_cores)
  spare = List.filled_by(used + extra_jobs, core => Job { core })
  with Relay = Agenda { input, batons, job_count: spare.size, spare } {
    cores.each(used, core => run_tasks(study, core, tries_before_sleeping))
    found = study.findings(List.filled_by(stage_count, position => Relay.take_stage(position)))
    if found.access_count() != Relay.accesses_read() { panic("each access is counted once") }
    found
  }
}

// A core that fails keeps what it holds. That cancels the others' waits, and they just stop.
fn run_tasks(study: Study, core: Int, tries_before_sleeping: Int) {
  var piece = Piece.new()
  loop {
    match Relay.take_task(core) {
      :read(job, input) => read(study, job, input, edit piece)
      :advance(job, stage) => advance(study, job, stage)
      :wait => if not wait_for_task(tries_before_sleeping) { return }
      :stop => return
    }
  }
}

// The end of the input makes an empty piece, which goes through the stages like any other.
fn read(study: Study, take job: Job, take input: Pieces, edit piece: Piece) {
  has_more = input.next(edit piece)
  Relay.return_input(input, has_more)
  (job.piece, job.position) = (piece.number, 0)
  study.begin(piece.without_byte_order_mark(), edit job.work) catch bad { job.bad_line = bad }
  Relay.park(job)
}

fn advance(study: Study, take job: Job, take stage: Stage) {
  // The piece passes through the stage once, before the stage is handed on.
  claim Study.run.calls.size <= 1
  claim before Relay.return_stage(position, _) { position == job.position and Study.run called }
  claim before Relay.park(parked) {
    parked.position == job.position + 1 and parked.piece == job.piece
  }

  claim if succeeds {
    Relay.return_stage.calls.size == 1 and Relay.park.calls.size == 1
  }

  // Only now have all the earlier lines been read, and found to be good.
  if job.position == 0 {
    lines_before = Relay.count_lines(job.work.batch.line_count)
    if job.bad_line is some(bad) { fail BadLine { ..bad, number: lines_before + bad.number } }
  }

  study.run(edit stage, edit job.work)
  Relay.return_stage(job.position, stage)
  job.position += 1
  study.prepare(job.position, edit job.work)
  Relay.park(job)
}

// Returns false if it was canceled.
fn wait_for_task(tries_before_sleeping: Int) -> Bool {
  for _ in 0..tries_before_sleeping {
    if Relay.has_task() { return true }
  }

  agenda_changed.wait_until(forever, () => Relay.has_task())
}
