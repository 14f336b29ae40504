// Describes a plan for the engineer.
import survey { Survey }
import planner/planning { Plan }

pub fn describe(plan: Plan, surveyed: Survey) -> Text {
  var text = ""
  for pole in plan.poles {
    match pole.work {
      :replace => text.add("Pole {pole.number}: needs replacement\n")
      :attach(strand, moves) => {
        text.add("Pole {pole.number}: new strand at {strand} in\n")
        for move in moves {
          owner = surveyed.attachers[move.owner].name
          text.add("  {owner}: {move.direction()} from {move.from} to {move.to} in\n")
        }
      }
    }
  }

  poles = plan.poles.size.with_noun("pole", "poles")
  moves = plan.moves().size.with_noun("move", "moves")
  replacements = plan.replacements().size.with_noun("replacement", "replacements")
  text + "{poles}, {moves}, {replacements}\n"
}
