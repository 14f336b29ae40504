// Words the emails for a plan: a notice for each attacher that has moves, and the new attacher's
// summary.
pub module

import smtp
import survey { Survey }
import unicode
import planner/planning { Move, Plan }

// `name` tells this letter from the plan's others, and is safe to use in a file's name.
pub data Letter { name: Text, to: smtp.Mailbox, subject: Text, text: Text }

// The moves that one attacher is asked to make.
data Request { owner: Size, moves: List<Move> }

// Returns the notices in the order of the survey's attachers, and then the summary.
pub fn letters_for(plan: Plan, surveyed: Survey) -> List<Letter> {
  spec requests = requests_for(plan.moves(), surveyed.attachers.size)
  claim result.size == requests.size + 1
  claim every at, request in requests { result[at] == notice(request, surveyed) }
  claim result[requests.size].to == surveyed.attachers[surveyed.new_attacher]

  var letters =
    requests_for(plan.moves(), surveyed.attachers.size).map(request => notice(request, surveyed))
  letters.push(summary(plan, surveyed))
  letters
}

fn requests_for(moves: [Move], attacher_count: Size) -> List<Request> {
  require moves.all(move => move.owner < attacher_count)

  // Each move is in exactly one request.
  claim every move in moves { result.count(request => request.moves.has(move)) == 1 }

  // A request has all of its owner's moves and nothing else, and nobody gets two or an empty one.
  claim every request in result {
    request.moves.size > 0 and request.moves == moves.filter(move => move.owner == request.owner)
  }

  claim every at in 1..result.size { result[at - 1].owner < result[at].owner }

  var requests = List<Request>()
  for owner in 0..attacher_count {
    invariant every request in requests { request.owner < owner }
    invariant every move in moves {
      requests.count(request => request.moves.has(move)) == Int(move.owner < owner)
    }

    owned = moves.filter(move => move.owner == owner)
    if not owned.is_empty() { requests.push(Request { owner, moves: owned }) }
  }

  requests
}

pub fn Letter.to_mail(self, sender: smtp.Mailbox) -> smtp.Mail {
  smtp.Mail { sender, to: [@to], subject: @subject, text: @text }
}

fn notice(request: Request, surveyed: Survey) -> Letter {
  require request.owner < surveyed.attachers.size
  claim result.to == surveyed.attachers[request.owner]

  to = surveyed.attachers[request.owner]
  newcomer = surveyed.attachers[surveyed.new_attacher].name
  count = request.moves.size.with_noun("attachment", "attachments")
  text = """
    To {to.name}:

    Please move {count} to make room for a new strand by {newcomer}.
    Heights are in inches.

    {table_of(request.moves)}
    {surveyed.engineer.name}

    """

  // The number keeps apart two attachers whose names have the same letters.
  name = "notice-{request.owner + 1}{name_suffix(to.name)}"
  Letter { name, to, subject: "Make-ready notice for {newcomer}: {count} to move", text }
}

fn table_of(moves: [Move]) -> Text {
  var rows: List<List<Text>> = [["Pole", "Move", "Old height", "New height"]]
  for move in moves {
    rows.push([move.pole, move.direction(), "{move.from}", "{move.to}"])
  }

  unicode.format_table(rows, [:left, :left, :right, :right])
}

const max_suffix_bytes = 40  // File names can't be long, and the number already makes them unique.

// Turns "AT&T West" into "-at-t-west".
fn name_suffix(name: Str) -> Text {
  var suffix = "-"
  for byte in name.bytes {
    if byte is 'a'..='z' | 'A'..='Z' | '0'..='9' {
      suffix.push(byte.lower_ascii())
    } else if not suffix.ends_with("-") {
      suffix.push('-')
    }
  }

  suffix.first_bytes(max_suffix_bytes).trim_suffix("-")
}

fn summary(plan: Plan, surveyed: Survey) -> Letter {
  to = surveyed.attachers[surveyed.new_attacher]
  replacements = plan.replacements()
  findings: Text = if replacements.is_empty() {
    "No pole needs replacement for your new strand.\n"
  } else {
    rows = replacements.map(number => "Pole {number}\n").join("")
    "No arrangement fits your new strand on these poles, so they need replacement:\n\n{rows}"
  }

  count = plan.poles.size.with_noun("pole", "poles")
  Letter {
    name: "summary",
    to,
    subject: "Make-ready summary: {replacements.size.with_commas()} of {count} to replace",
    text: "To {to.name}:\n\n{findings}\n{surveyed.engineer.name}\n",
  }
}
