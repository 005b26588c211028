// Decides whether a mapping file's moves can be made, and which one to refuse if they can't.
import ./blame
import ./mapping_file { MappingFile, Move }
import ./mappings { Layer, share_memory }
import ./refusals { refuse }
import ./regions { Movable, RegionStart, Survey, region_bytes, span_from }
import ./sharing
import ./syntax { BadLine }

// A move that can be made, and what was found out about its region.
pub data Judged { move: Move, region: Movable }

// The move is one line of the file, so its target is the one that its own region's line gives.
pub spec fn Judged.is_true_of(self, file: MappingFile) -> Bool {
  file.moves.has(@move)
    and @region.start == @move.start
    and @region.is_true_of(file.unmoved.guest, file.unmoved.host)
    and if @move.target is some(target) { @region.keeps_fates_at(target, file.unmoved.host) }
}

pub spec fn plain_count(file: MappingFile) -> Int { file.moves.count(move => move.target is none) }

// Judges them line by line, on the mappings without their moves. Returns them with the lowest
// region first.
pub fn judge_moves(file: MappingFile) -> List<Judged> fails BadLine {
  claim if succeeds {
    every judged in result { judged.is_true_of(file) }
  }

  claim if succeeds {
    every move in file.moves {
      any judged in result { judged.move == move }
    }
  }

  claim if succeeds {
    result.count(judged => judged.move.target is none) == plain_count(file)
  }

  claim if file.misplaced_move is not none { fails }

  survey = Survey(file.unmoved)
  var chosen = List<Judged>(), line_numbers = Map<RegionStart, Int>()
  for move in file.moves {
    if line_numbers.get(move.start) is some(other) { fail refuse(move, :repeated(other)) }
    region = survey.judge(move.start) catch obstacle { fail refuse(move, :immovable(obstacle)) }
    if move.target is some(target) {
      survey.judge_target(region, target) catch clash {
        fail refuse(move, :bad_target(target, clash))
      }
    }

    line_numbers[move.start] = move.line_number
    chosen.push(Judged { move, region })
  }

  if file.misplaced_move is some(bad) { fail bad }
  chosen.sorted_by(judged => judged.move.start)
}

pub spec fn is_in_a_target(file: MappingFile, address: u64) -> Bool {
  any move in file.moves {
    move.target is some(target) and target <= address < target + region_bytes
  }
}

pub spec fn are_targets_unshared(file: MappingFile, guest: Layer, host: Layer) -> Bool {
  every address: u64 {
    every other: u64 {
      if guest.lead(address) is some(middle) and is_in_a_target(file, middle.address) {
        not share_memory(guest, host, address, other)
      }
    }
  }
}

// This takes the layers with all the moves made, since a region may go where another has left.
pub fn check_targets_unshared(file: MappingFile, guest: Layer, host: Layer) fails BadLine {
  claim if succeeds { are_targets_unshared(file, guest, host) }

  if file.moves.all(move => move.target is none) { return }

  shared_memory = sharing.find(guest, host)
  for move in file.moves {
    target = move.target else continue
    page = span_from(target)

    // Where the host maps nothing, there's no memory to share.
    if host.meeting(page).any(mapping => shared_memory.has_any(page.overlap(mapping.sources()))) {
      fail blame.find(file.moves, guest, host) else panic("some move causes it")
    }
  }
}
