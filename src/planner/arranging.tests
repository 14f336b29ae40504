import ./layout { lay_out }
import ./poles { pole_with, usual }
import ./search { every_valid_arrangement, score }

// Returns the arrangement that the pole gets when it's on no span.
fn arrange_alone(pole: Pole, clearances: Clearances) -> Arrangement? {
  :attach(arrangement) = lay_out([pole], clearances).placements[0] else return none
  arrangement
}

fn arranged(heights: [Int]) -> Arrangement? { arrange_alone(pole_with(heights), usual) }

test "the strand goes as high as it can without a move" {
  expect arranged([]) == Arrangement { strand: 270, heights: [] }
  expect arranged([258, 220]) == Arrangement { strand: 270, heights: [258, 220] }
  expect arranged([259, 220]) == Arrangement { strand: 247, heights: [259, 220] }
  expect arranged([260, 240]) == Arrangement { strand: 228, heights: [260, 240] }
}

test "the shortest of the single moves is chosen" {
  expect arranged([264, 244, 222]) == Arrangement { strand: 234, heights: [264, 246, 222] }
}

test "one long move is chosen over two short ones" {
  // Lowering the top two by an inch each would make room too.
  expect arrange_alone(pole_with([259, 247, 230], usable_from: 222), usual)
    == Arrangement { strand: 222, heights: [259, 247, 234] }
}

test "a move pushes the attachments beyond it" {
  expect arranged([259, 247, 235, 223])
    == Arrangement { strand: 270, heights: [258, 246, 234, 222] }
}

test "attachments that already break a rule are moved too" {
  expect arranged([309]) == Arrangement { strand: 258, heights: [270] }
  expect arranged([200]) == Arrangement { strand: 270, heights: [216] }
  expect arranged([240, 240]) == Arrangement { strand: 270, heights: [252, 240] }
}

test "the usable range limits the strand when it ends below the safety gap" {
  expect arrange_alone(pole_with([], usable_to: 250), usual)
    == Arrangement { strand: 250, heights: [] }
}

test "a pole is replaced when it's one inch short" {
  full = pole_with([264, 252, 240, 228])
  expect arrange_alone(Pole { ..full, lowest_power: 304 }, usual)
    == Arrangement { strand: 216, heights: [264, 252, 240, 228] }
  expect arrange_alone(Pole { ..full, lowest_power: 303 }, usual) is none
  expect arrange_alone(pole_with([], lowest_power: 0), usual) is none
}

test "the largest numbers don't overflow" {
  most = Int.max_value()
  tall = pole_with([most - 1, 0], usable_from: 0, usable_to: most, lowest_power: most)
  expect arrange_alone(tall, usual) == Arrangement { strand: most - 52, heights: [most - 40, 0] }
  expect arrange_alone(tall, Clearances { spacing: most, safety_gap: most }) is none
}

// The model tries every height for every line, so its poles are small.
type SmallHeight = Int where 0 <= it <= 14
type SmallClearance = Int where 1 <= it <= 3
type FewHeights = List<SmallHeight> where it.size <= 4

test "matches a search of every arrangement" (
  heights: FewHeights,
  usable_from: SmallClearance,
  usable_to: SmallHeight,
  lowest_power: SmallHeight,
  spacing: SmallClearance,
  safety_gap: SmallClearance,
) {
  // The upper limits count down, so that small generated numbers give poles with room on them.
  power = 17 - lowest_power
  pole = pole_with(
    // A survey can't have a line at or above the power, so such a line goes just below it.
    heights.sorted().reversed().map(height => min(Int(height), power - 1)),
    usable_from: usable_from - 1,
    usable_to: 14 - usable_to / 2,
    lowest_power: power,
  )

  clearances = Clearances { spacing, safety_gap }
  valid = every_valid_arrangement(pole, clearances)
  chosen = arrange_alone(pole, clearances) else {
    expect valid.is_empty()
    return
  }

  expect valid.has(chosen)
  expect valid.map(other => score(pole, other)).min() == score(pole, chosen)
}
