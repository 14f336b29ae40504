// Plans every pole of a survey, and turns each arrangement into a list of moves.
pub module

import survey { Clearances, Pole, Survey }
import ./arranging { Arrangement, arrange }

// `pole` is the pole's number, and `owner` is a position in the survey's `attachers`.
pub data Move { pole: Text, owner: Size, from: Int, to: Int }

pub type Work = attach(strand: Int, moves: List<Move>) | replace
pub data PolePlan { number: Text, work: Work }

// The poles are in the survey's order.
pub data Plan { poles: List<PolePlan> }

pub fn plan_survey(surveyed: Survey) -> Plan {
  Plan { poles: surveyed.poles.map(pole => plan_pole(pole, surveyed.clearances)) }
}

fn plan_pole(pole: Pole, clearances: Clearances) -> PolePlan {
  arrangement = arrange(pole, clearances)
    else return PolePlan { number: pole.number, work: :replace }
  PolePlan { number: pole.number, work: :attach(arrangement.strand, moves_to(arrangement, pole)) }
}

fn moves_to(arrangement: Arrangement, pole: Pole) -> List<Move> {
  var moves = List<Move>()
  for at, attachment in pole.attachments {
    to = arrangement.heights[at]
    if to != attachment.height {
      moves.push(Move { pole: pole.number, owner: attachment.owner, from: attachment.height, to })
    }
  }

  moves
}

// Returns every move, pole by pole and from the top down.
pub fn Plan.moves(self) -> List<Move> {
  var all = List<Move>()
  for pole in @poles {
    if pole.work is :attach(_, moves) { all.extend(moves) }
  }

  all
}

// Returns the numbers of the poles that no arrangement fits on.
pub fn Plan.replacements(self) -> List<Text> {
  @poles.filter(pole => pole.work is :replace).map(pole => pole.number)
}

pub fn Move.direction(self) -> Str {
  if @to > @from { "raise" } else { "lower" }
}
