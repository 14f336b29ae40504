// Each choice is its moves, its inches and its height.
fn choices_of(poles: [List<(Int, Int, Int)>]) -> List<List<Choice?>> {
  poles.map(pole => List.filled_by(pole.size, slot => {
    (moves, inches, height) = pole[slot]
    some(Choice { cost: Cost { moves, inches }, height })
  }))
}

// The span has one line, which is the highest on both poles.
fn one_line_from(from: Size) -> Span? { Span { from, lines: [Line { from: 0, to: 0 }] } }

test "a pole on no span gets its cheapest slot" {
  expect choose_slots([], []).is_empty()
  choices = choices_of([[(2, 2, 9), (1, 30, 8)], [(1, 5, 9), (1, 4, 8)], [(0, 0, 9), (0, 0, 8)]])
  expect choose_slots([none, none, none], choices) == [1, 1, 0]
}

test "a pole gives way to the branches that together would cost more" {
  choices = choices_of([[(3, 3, 9), (0, 0, 8)], [(0, 0, 9), (2, 2, 8)], [(0, 0, 9), (2, 2, 8)]])
  expect choose_slots([none, one_line_from(0), none], choices) == [1, 1, 0]
  expect choose_slots([none, one_line_from(0), one_line_from(0)], choices) == [0, 0, 0]
  expect choose_slots([none, one_line_from(0), one_line_from(1)], choices) == [0, 0, 0]
}

test "a tie goes to the height on the first pole, whatever its slot" {
  choices = choices_of([[(1, 1, 5), (0, 0, 6)], [(0, 0, 9), (1, 1, 1)]])
  expect choose_slots([none, one_line_from(0)], choices) == [1, 1]
}

test "a slot that leads only to a crossing is avoided, however far ahead that is" {
  straight = Span { from: 0, lines: [Line { from: 0, to: 0 }, Line { from: 1, to: 1 }] }
  swapped = Span { from: 1, lines: [Line { from: 1, to: 0 }, Line { from: 0, to: 1 }] }
  pole: List<(Int, Int, Int)> = [(2, 2, 9), (0, 0, 8), (1, 1, 7)]
  expect choose_slots([none, straight, swapped], choices_of([pole, pole, pole])) == [2, 2, 2]
}
