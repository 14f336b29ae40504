// Plans every pole of a survey, and turns each arrangement into a list of moves.
pub module

part proofs/planning

import survey { Label, Pole, Survey }
import ./arranging { Arrangement, count_moves, is_moved, is_safe_height, keeps_order }
import ./layout { Placement, crosses, is_above, is_sound, lay_out, total_moves }
import ./lengthening { lengthen_moves }
import ./level_lines { is_level_pair, is_reordering, order_level_lines }
import ./spans { is_line }

// `pole` is the pole's number, and `owner` is a position in the survey's `attachers`.
pub data Move { pole: Label, owner: Size, from: Int, to: Int }

// Where the new strand goes on the pole with this number.
pub data Strand { pole: Label, height: Int }

pub type Work = attach(strand: Int, moves: List<Move>) | replace

// `extra_moves` is how many more moves the pole has than it would need if it were on no span.
pub data PolePlan { number: Label, work: Work, extra_moves: Int = 0 }

// The poles are in the survey's order.
pub data Plan { poles: List<PolePlan> }

pub fn plan_survey(surveyed: Survey) -> Plan {
  // Every survey gets a plan, however large its numbers are.
  claim terminates
  claim never panics except ["deep recursion"]

  claim result.poles.size == surveyed.poles.size
  spec ordered = order_level_lines(surveyed.poles)
  claim every at, pole in surveyed.poles { is_reordering(ordered[at], pole) }
  spec laid_out = lay_out(ordered, surveyed.clearances)
  spec placed =
    lengthen_moves(laid_out.placements, ordered, surveyed.clearances, surveyed.shortest_move)
  claim every at, pole in ordered {
    result.poles[at] == plan_pole(pole, placed[at], laid_out.moves_alone[at])
  }

  // What `lay_out` promises still holds once the short moves are lengthened.
  claim is_sound(placed, ordered, surveyed.clearances)
  claim every other: List<Placement> {
    if is_sound(other, ordered, surveyed.clearances) {
      total_moves(placed, ordered) <= total_moves(other, ordered)
    }
  }

  claim every at, pole in ordered {
    if placed[at] is :attach(arrangement) { keeps_order(arrangement, pole) }
  }

  // This holds however the lines are paired.
  claim every at, pole in ordered {
    if pole.span_from is some(from) { keeps_sides(ordered[from], placed[from], pole, placed[at]) }
  } by {
    if pole.span_from is some(from) {
      uncrossed_keeps_sides(ordered[from], placed[from], pole, placed[at])
    }
  }

  // Two lines that are level on a pole end up in the same order there as on the pole before it.
  claim every at, pole in ordered {
    if pole.span_from is some(from) {
      not swaps_level_lines(ordered[from], placed[from], pole, placed[at])
    }
  }

  // However long the shortest move is, no crew is sent into the safety gap or out of the range.
  claim every at, pole in surveyed.poles {
    every move in moves_in(result.poles[at].work) {
      is_safe_height(move.to, pole, surveyed.clearances)
    }
  }

  // No crew is told to take a line to the power, from it or through it.
  claim every at, pole in surveyed.poles {
    every move in moves_in(result.poles[at].work) {
      move.from < pole.lowest_power and move.to < pole.lowest_power
    }
  }

  ordered = order_level_lines(surveyed.poles)
  laid_out = lay_out(ordered, surveyed.clearances)
  placed = lengthen_moves(laid_out.placements, ordered, surveyed.clearances, surveyed.shortest_move)
  Plan {
    poles: List.filled_by(
      placed.size,
      at => plan_pole(ordered[at], placed[at], laid_out.moves_alone[at]),
    ),
  }
}

// The owner has attachments on the pole, and they all end up on this side of the strand.
spec fn is_all_on(is_upper_side: Bool, owner: Int, pole: Pole, placement: Placement) -> Bool {
  pole.attachments.any(attachment => attachment.owner == owner)
    and every at, attachment in pole.attachments {
      if attachment.owner == owner { is_above(at, placement) == is_upper_side }
    }
}

// No owner is all above the strand on one of the poles, and all below it on the other.
spec fn keeps_sides(before: Pole, on_before: Placement, after: Pole, on_after: Placement) -> Bool {
  every owner: Size {
    not (is_all_on(true, owner, before, on_before) and is_all_on(false, owner, after, on_after))
      and not (is_all_on(false, owner, before, on_before)
        and is_all_on(true, owner, after, on_after))
  }
}

// Two lines are level on the second pole, and end up in one order there and the other on the first.
spec fn swaps_level_lines(
  before: Pole,
  on_before: Placement,
  after: Pole,
  on_after: Placement,
) -> Bool {
  any upper in 0..after.attachments.size {
    is_level_pair(upper, after.attachments) and any first in 0..before.attachments.size {
      any second in 0..before.attachments.size {
        is_line(first, upper, before.attachments, after.attachments)
          and is_line(second, upper + 1, before.attachments, after.attachments)
          and ends_higher(first, second, on_before) != ends_higher(upper, upper + 1, on_after)
      }
    }
  }
}

// On a replaced pole, the attachments have no heights, and keep their order.
spec fn ends_higher(one: Int, other: Int, placement: Placement) -> Bool {
  :attach(arrangement) = placement else return one < other
  arrangement.heights.get(one) is some(height)
    and arrangement.heights.get(other) is some(lower)
    and height > lower
}

fn plan_pole(pole: Pole, placement: Placement, moves_alone: Int) -> PolePlan {
  claim result.number == pole.number
  claim match placement {
    :replace(_) => result.work is :replace and result.extra_moves == 0
    :attach(chosen) => result.work is :attach(strand, moves)
      and strand == chosen.strand
      and moves == moves_to(chosen, pole)
      and result.extra_moves == moves.size - moves_alone
  }

  :attach(arrangement) = placement else return PolePlan { number: pole.number, work: :replace }
  moves = moves_to(arrangement, pole)
  extra_moves = moves.size - moves_alone
  PolePlan { number: pole.number, work: :attach(arrangement.strand, moves), extra_moves }
}

fn moves_to(arrangement: Arrangement, pole: Pole) -> List<Move> {
  require arrangement.heights.size == pole.attachments.size

  // There's one move for each attachment whose height changes, and no other.
  claim result.size == count_moves(arrangement, pole)
  claim every at, attachment in pole.attachments {
    attachment.height == arrangement.heights[at] or result.has(Move {
      pole: pole.number,
      owner: attachment.owner,
      from: attachment.height,
      to: arrangement.heights[at],
    })
  }

  claim every move in result { move.pole == pole.number and move.from != move.to }
  claim every move in result {
    any at, attachment in pole.attachments {
      move.owner == attachment.owner
        and move.from == attachment.height
        and move.to == arrangement.heights[at]
    }
  }

  var moves = List<Move>()
  for at, attachment in pole.attachments {
    to = arrangement.heights[at]
    if to != attachment.height {
      moves.push(Move { pole: pole.number, owner: attachment.owner, from: attachment.height, to })
    }
  }

  moves
}

spec fn moves_in(work: Work) -> [Move] {
  if work is :attach(_, moves) { moves } else { [] }
}

// Returns every move, pole by pole and from the top down.
pub fn Plan.moves(self) -> List<Move> {
  claim result == @poles.flat_map(pole => moves_in(pole.work))

  var all = List<Move>()
  for pole in @poles {
    if pole.work is :attach(_, moves) { all.extend(moves) }
  }

  all
}

// Returns the numbers of the poles that no arrangement fits on.
pub fn Plan.replacements(self) -> List<Label> {
  claim every number: Label {
    result.has(number) == any pole in @poles { pole.number == number and pole.work is :replace }
  }

  @poles.filter(pole => pole.work is :replace).map(pole => pole.number)
}

// Returns the strand's place on each pole that takes it, in the survey's order.
pub fn Plan.strands(self) -> List<Strand> {
  spec attached = @poles.filter(pole => pole.work is not :replace)
  claim result.size == attached.size
  claim every at, pole in attached {
    result[at].pole == pole.number
      and pole.work is :attach(height, _)
      and result[at].height == height
  }

  var strands = List<Strand>()
  for pole in @poles {
    if pole.work is :attach(height, _) { strands.push(Strand { pole: pole.number, height }) }
  }

  strands
}

pub fn Move.direction(self) -> Str {
  if @to > @from { "raise" } else { "lower" }
}
