// A slow model of one pole, which tries every height for every line.
import survey { Clearances, Pole }
import ./arranging { Arrangement }

// Returns every way to give `count` lines heights below `above`, from the top down.
fn every_stack(count: Int, above: Int) -> List<List<Int>> {
  if count == 0 { return [[]] }
  var stacks = List<List<Int>>()
  for height in 0..above {
    for rest in every_stack(count - 1, height) { stacks.push([height] + rest) }
  }

  stacks
}

pub fn obeys_the_spec(stack: [Int], pole: Pole, clearances: Clearances) -> Bool {
  for at, height in stack {
    if not (pole.usable_from <= height <= pole.usable_to) { return false }
    if pole.lowest_power - height < clearances.safety_gap { return false }
    if stack[..at].any(other => (other - height).abs() < clearances.spacing) { return false }
  }

  true
}

// Smaller is better: the moves, then the inches moved, then how low the strand is.
pub fn score(pole: Pole, arrangement: Arrangement) -> (Int, Int, Int) {
  var moves = 0, inches = 0
  for at, attachment in pole.attachments {
    if arrangement.heights[at] != attachment.height { moves += 1 }
    inches += (arrangement.heights[at] - attachment.height).abs()
  }

  (moves, inches, -arrangement.strand)
}

pub fn every_valid_arrangement(pole: Pole, clearances: Clearances) -> List<Arrangement> {
  var valid = List<Arrangement>()
  for stack in every_stack(pole.attachments.size + 1, pole.usable_to + 1) {
    if not obeys_the_spec(stack, pole, clearances) { continue }
    for strand in stack {
      valid.push(Arrangement { strand, heights: stack.filter(height => height != strand) })
    }
  }

  valid
}
