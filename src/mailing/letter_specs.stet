// What the claims in letters.stet mean. These read a letter's text back, as its addressee would.
part of letters

// A letter's lines between its greeting and its signature, without the blank line beside each.
spec fn body_of(text: [u8]) -> [List<u8>] {
  lines = text.parts('\n')
  if lines.size < 5 { [] } else { lines[2..lines.size - 3] }
}

// The line has the pole's number, which way to move, the old height and the new, and nothing else.
spec fn is_row_for(line: [u8], move: Move) -> Bool {
  direction: [u8] = if move.from < move.to { "raise" } else { "lower" }
  has_words(line, move.pole, [direction, signed_decimal(move.from), signed_decimal(move.to)])
}

// After a notice's request, its units, a blank line and the headings, it has one row for each move.
spec fn lists_moves(text: [u8], moves: [Move]) -> Bool {
  body = body_of(text)
  body.size == 4 + moves.size and every at, move in moves { is_row_for(body[4 + at], move) }
}

// The line is the one that the summary should have for this pole.
spec fn is_line_for(line: [u8], pole: PolePlan) -> Bool {
  match pole.work {
    :replace => line == "Pole " + pole.number
    :attach(strand, _) => has_words(line, pole.number, [signed_decimal(strand)])
  }
}

// After a sentence and a blank line, there's one line for each pole to replace.
spec fn lists_replacements(lines: [List<u8>], plan: Plan) -> Bool {
  replaced = plan.poles.filter(pole => pole.work is :replace)
  if replaced.is_empty() {
    return lines == ["No pole needs replacement for your new strand."]
  }

  lines.size == 2 + replaced.size
    and every at, pole in replaced { is_line_for(lines[2 + at], pole) }
}

// After a sentence between blank lines and the headings, there's one line for each other pole.
spec fn lists_strands(lines: [List<u8>], plan: Plan) -> Bool {
  attached = plan.poles.filter(pole => pole.work is not :replace)
  if attached.is_empty() { return lines.is_empty() }

  lines.size == 4 + attached.size
    and every at, pole in attached { is_line_for(lines[4 + at], pole) }
}

// The summary has the replacements, then the strand's heights, and nothing else.
spec fn lists_poles(text: [u8], plan: Plan) -> Bool {
  body = body_of(text)
  replaced = plan.poles.filter(pole => pole.work is :replace)
  end = if replaced.is_empty() { 1 } else { 2 + replaced.size }
  end <= body.size and lists_replacements(body[..end], plan) and lists_strands(body[end..], plan)
}
