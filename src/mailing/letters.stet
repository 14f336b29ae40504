// Words the emails for a plan: a notice for each attacher that has moves, and the new attacher's
// summary.
pub module

part letter_specs, proofs/letters

import smtp
import survey { Survey, is_label }
import planner/planning { Move, Plan, PolePlan, Strand }
import ./tables { Row, has_line_break, has_words, table_of }

// `name` tells this letter from the plan's others, and is safe to use in a file's name.
pub data Letter { name: Text, to: smtp.Mailbox, subject: Text, text: Text }

pub fn Letter.to_mail(self, sender: smtp.Mailbox) -> smtp.Mail {
  smtp.Mail { sender, to: [@to], subject: @subject, text: @text }
}

// The moves that one attacher is asked to make.
data Request { owner: Size, moves: List<Move> }

// Returns the notices in the order of the survey's attachers, and then the summary.
pub fn letters_for(plan: Plan, surveyed: Survey) -> List<Letter> {
  spec requests = requests_for(plan.moves(), surveyed.attachers.size)
  claim result.size == requests.size + 1
  claim every at, request in requests { result[at] == notice(request, surveyed) }
  claim result[requests.size].to == surveyed.attachers[surveyed.new_attacher]

  // A notice's text lists all of its addressee's moves, and no others.
  claim every at, request in requests {
    result[at].to == surveyed.attachers[request.owner]
      and lists_moves(result[at].text, plan.moves().filter(move => move.owner == request.owner))
  }

  // Nobody is left unaware of a move that the plan counts on.
  claim every move in plan.moves() {
    any letter in result {
      letter.to == surveyed.attachers[move.owner]
        and any line in body_of(letter.text) { is_row_for(line, move) }
    }
  }

  // The summary's text has one line for each pole, and none for a move.
  claim lists_poles(result[requests.size].text, plan)

  // The new attacher never has to guess what to do at a pole.
  claim every pole in plan.poles {
    any line in body_of(result[requests.size].text) { is_line_for(line, pole) }
  }

  var letters =
    requests_for(plan.moves(), surveyed.attachers.size).map(request => notice(request, surveyed))
  letters.push(summary(plan, surveyed))
  letters
}

fn notice(request: Request, surveyed: Survey) -> Letter {
  require request.owner < surveyed.attachers.size
  claim result.to == surveyed.attachers[request.owner]
  claim lists_moves(result.text, request.moves)

  to = surveyed.attachers[request.owner]
  newcomer = surveyed.attachers[surveyed.new_attacher].name
  count = request.moves.size.with_noun("attachment", "attachments")
  var body: List<Text> = [
    "Please move {count} to make room for a new strand by {newcomer}.",
    "Heights are in inches.",
    "",
  ]
  body.append(move_table(request.moves))

  Letter {
    // The number keeps apart two attachers whose names have the same letters.
    name: "notice-{request.owner + 1}{name_suffix(to.name)}",
    to,
    subject: "Make-ready notice for {newcomer}: {count} to move",
    text: compose(to.name, body, surveyed.engineer.name),
  }
}

fn summary(plan: Plan, surveyed: Survey) -> Letter {
  claim result.to == surveyed.attachers[surveyed.new_attacher]
  claim lists_poles(result.text, plan)

  to = surveyed.attachers[surveyed.new_attacher]
  replacements = plan.replacements()
  var body = List<Text>()
  if replacements.is_empty() {
    body.push("No pole needs replacement for your new strand.")
  } else {
    body.push("No arrangement fits your new strand on these poles, so they need replacement:")
    body.push("")
    body.append(replacements.map(number => "Pole {number}"))
  }

  strands = plan.strands()
  if not strands.is_empty() {
    body.push("")
    body.push("Once a pole's moves are made, attach your strand at this height, in inches:")
    body.push("")
    body.append(strand_table(strands))
  }

  count = plan.poles.size.with_noun("pole", "poles")
  Letter {
    name: "summary",
    to,
    subject: "Make-ready summary: {replacements.size.with_commas()} of {count} to replace",
    text: compose(to.name, body, surveyed.engineer.name),
  }
}

// Puts the greeting before the body, and the signature after it.
fn compose(to: Str, body: [Text], from: Str) -> Text {
  proved require not to.has('\n') and not from.has('\n')
  proved require every line in body { not line.has('\n') }
  claim body_of(result) == body

  var text = "To {to}:\n\n"
  for at, line in body {
    invariant text.parts('\n') == ["To " + to + ":", ""] + body[..at] + [""]

    proof line_is_added(text, line)
    text.add("{line}\n")
  }

  text + "\n{from}\n"
}

// Returns the line of headings, and then a line for each move.
fn move_table(moves: [Move]) -> List<Text> {
  claim result.size == moves.size + 1 and every line in result { not line.has('\n') }
  claim every at, move in moves { is_row_for(result[at + 1], move) }

  var rows: List<Row<3>> = [Row { pole: "Pole", cells: ["Move", "Old height", "New height"] }]
  rows.append(moves.map(move => Row {
    pole: move.pole,
    cells: [move.direction(), "{move.from}", "{move.to}"],
  }))

  prove every row in rows { not has_line_break(row.pole, row.cells) }
  table_of(rows, [:left, :right, :right])
}

// Returns the line of headings, and then a line for each strand.
fn strand_table(strands: [Strand]) -> List<Text> {
  claim result.size == strands.size + 1 and every line in result { not line.has('\n') }
  claim every at, strand in strands {
    has_words(result[at + 1], strand.pole, [signed_decimal(strand.height)])
  }

  var rows: List<Row<1>> = [Row { pole: "Pole", cells: ["Strand height"] }]
  rows.append(strands.map(strand => Row { pole: strand.pole, cells: ["{strand.height}"] }))
  prove every row in rows { not has_line_break(row.pole, row.cells) }
  table_of(rows, [:right])
}

fn requests_for(moves: [Move], attacher_count: Size) -> List<Request> {
  require moves.all(move => move.owner < attacher_count)

  // Each move is in exactly one request.
  claim every move in moves { result.count(request => request.moves.has(move)) == 1 }

  // A request has all of its owner's moves and nothing else, and nobody gets two or an empty one.
  claim every request in result {
    request.moves.size > 0 and request.moves == moves.filter(move => move.owner == request.owner)
  }

  claim every at in 1..result.size { result[at - 1].owner < result[at].owner }

  var requests = List<Request>()
  for owner in 0..attacher_count {
    invariant every request in requests { request.owner < owner }
    invariant every move in moves {
      requests.count(request => request.moves.has(move)) == Int(move.owner < owner)
    }

    owned = moves.filter(move => move.owner == owner)
    if not owned.is_empty() { requests.push(Request { owner, moves: owned }) }
  }

  requests
}

const max_suffix_bytes = 40  // File names can't be long, and the number already makes them unique.

// Turns "AT&T West" into "-at-t-west".
fn name_suffix(name: Str) -> Text {
  var suffix = "-"
  for byte in name.bytes {
    if byte is 'a'..='z' | 'A'..='Z' | '0'..='9' {
      suffix.push(byte.lower_ascii())
    } else if not suffix.ends_with("-") {
      suffix.push('-')
    }
  }

  suffix.first_bytes(max_suffix_bytes).trim_suffix("-")
}
