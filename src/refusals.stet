// Why the mappings don't allow a move, and the words for it.
import ./mapping_file { Move }
import ./regions { Clash, Obstacle, Target }
import ./syntax { BadLine, address_text }

pub type Refusal =
  | repeated(earlier_line: Int)
  | immovable(Obstacle)
  | bad_target(Target, Clash)
  | shared_target(Target, earlier_line: Int?)  // the first earlier move that it shares with, if any

pub fn refuse(move: Move, refusal: Refusal) -> BadLine {
  start = address_text(move.start)
  problem = match refusal {
    :repeated(line) => "repeated address: {start} is also moved by line {line}"
    :immovable(obstacle) => "{start} can't be moved: {obstacle.label}"
    :bad_target(target, clash) => "{start} can't be moved to {address_text(target)}: {clash.label}"
    :shared_target(target, earlier_line) => {
      ending = if earlier_line is some(line) { " with line {line}" } else { "" }
      "{start} can't be moved to {address_text(target)}: shared{ending}"
    }
  }

  mapping_file.bad_line(move.line_number, problem)
}
