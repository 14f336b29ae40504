// Describes a plan for the engineer.
import survey { Survey }
import planner/planning { Move, Plan }

pub fn describe(plan: Plan, surveyed: Survey) -> Text {
  var text = ""
  for pole in plan.poles {
    match pole.work {
      :replace => text.add("Pole {pole.number}: needs replacement\n")
      :attach(strand, moves) => {
        text.add("Pole {pole.number}: new strand at {strand} in\n")
        for move in moves { text.add("  {describe_move(move, surveyed)}\n") }

        if pole.extra_moves > 0 {
          text.add("  {extra_moves(pole.extra_moves)} to avoid a crossing\n")
        }
      }
    }
  }

  poles = plan.poles.size.with_noun("pole", "poles")
  moves = plan.moves().size.with_noun("move", "moves")
  replacements = plan.replacements().size.with_noun("replacement", "replacements")
  text.add("{poles}, {moves}, {replacements}\n")

  span_count = surveyed.poles.count(pole => pole.span_from is not none)
  if span_count > 0 {
    extra = extra_moves(plan.poles.sum(pole => pole.extra_moves))
    text.add("{span_count.with_noun("span", "spans")}, {extra}\n")
  }

  text
}

// Returns all that the engineer should know before acting on the plan.
pub fn warnings_of(plan: Plan, surveyed: Survey) -> List<Text> {
  repeat_warnings(surveyed) + short_move_warnings(plan, surveyed)
}

// Returns a warning for each owner with several attachments at one height. They may be real, so
// they're planned, but an entry that was pasted twice can get a pole replaced.
fn repeat_warnings(surveyed: Survey) -> List<Text> {
  var warnings = List<Text>()
  for pole in surveyed.poles {
    for at_one_height in pole.attachments.chunks_by(attachment => attachment.height) {
      if at_one_height.size == 1 { continue }
      for owner, owned in at_one_height.group_by(attachment => attachment.owner) {
        if owned.size == 1 { continue }
        problem = "is listed more than once at {owned[0].height} in"
        warnings.push("pole {pole.number}: {surveyed.attachers[owner].name} {problem}")
      }
    }
  }

  warnings
}

// Returns a warning for each move that's still too short to drill.
fn short_move_warnings(plan: Plan, surveyed: Survey) -> List<Text> {
  var warnings = List<Text>()
  for pole in plan.poles {
    :attach(_, moves) = pole.work else continue
    for move in moves {
      if (move.to - move.from).abs() >= surveyed.shortest_move { continue }
      problem = "has no room to be lengthened to {surveyed.shortest_move} in"
      warnings.push("pole {pole.number}: {describe_move(move, surveyed)} {problem}")
    }
  }

  warnings
}

fn describe_move(move: Move, surveyed: Survey) -> Text {
  "{surveyed.attachers[move.owner].name}: {move.direction()} from {move.from} to {move.to} in"
}

fn extra_moves(count: Int) -> Text { count.with_noun("extra move", "extra moves") }
