import random
import survey { Attachment }
import ./layout { lay_out }
import ./poles { pole_with, usual }
import ./search { obeys_the_spec }

// Returns the heights on a pole that's on no span, once the moves to `planned` are lengthened.
fn lengthened(pole: Pole, strand: Int, planned: [Int], shortest: Int = 4) -> List<Int> {
  placement = Placement.attach(Arrangement { strand, heights: planned })
  [:attach(longer)] = lengthen_moves([placement], [pole], usual, shortest) else panic("it's kept")
  expect longer.strand == strand
  longer.heights
}

test "only a move that's too short is lengthened, and in its own direction" {
  expect lengthened(pole_with([264, 244, 222]), 234, [264, 246, 222]) == [264, 248, 222]
  expect lengthened(pole_with([248, 226]), 236, [248, 224]) == [248, 222]
  expect lengthened(pole_with([244, 227]), 250, [238, 223]) == [238, 223]
}

test "a move takes the room that's left by the one ahead of it" {
  expect lengthened(pole_with([240, 228]), 250, [238, 226]) == [236, 224]
  expect lengthened(pole_with([252, 240]), 230, [254, 242]) == [256, 244]
}

test "a move isn't lengthened into the safety gap, or out of the usable range" {
  expect lengthened(pole_with([266]), 256, [268]) == [270]
  expect lengthened(pole_with([267]), 256, [268]) == [268]
  expect lengthened(pole_with([266], usable_to: 269), 256, [268]) == [268]
  expect lengthened(pole_with([220]), 230, [218]) == [216]
  expect lengthened(pole_with([219]), 230, [218]) == [218]
}

test "a move isn't lengthened too close to another line, or past one" {
  expect lengthened(pole_with([260, 244]), 234, [260, 246]) == [260, 248]
  expect lengthened(pole_with([259, 244]), 234, [259, 246]) == [259, 246]
  expect lengthened(pole_with([271]), 258, [270]) == [270]
  expect lengthened(pole_with([259, 240]), 270, [258, 240], shortest: 35) == [258, 240]
}

test "a move with no room doesn't stop the others on its pole" {
  expect lengthened(pole_with([239, 228]), 250, [238, 226]) == [238, 224]
}

test "where there's room for just one, a lowering is lengthened before a raise" {
  expect lengthened(pole_with([232, 215]), 243, [231, 216]) == [228, 216]
}

test "the largest numbers don't overflow" {
  most = Int.max_value()
  tall = pole_with([244, 226], usable_from: 0, usable_to: most, lowest_power: most)
  expect lengthened(tall, 234, [246, 222], shortest: most) == [246, 222]
  expect lengthened(tall, 234, [246, 222], shortest: most - 284) == [most - 40, 222]
}

// A slow model. An attachment has a line if its owner has at least as many on a neighboring pole as
// it has down to this one.
fn has_line(at: Int, pole: Int, poles: [Pole]) -> Bool {
  owner = poles[pole].attachments[at].owner
  needed = poles[pole].attachments[..=at].count(attachment => attachment.owner == owner)
  List.filled_by(poles.size, other => other).any(other => {
    (poles[other].span_from == pole or poles[pole].span_from == other)
      and poles[other].attachments.count(attachment => attachment.owner == owner) >= needed
  })
}

// Returns the heights for each set of short moves that could be lengthened, whatever the rules say.
fn every_lengthening(planned: [Int], pole: Pole, shortest: Int) -> List<List<Int>> {
  var all: List<List<Int>> = [[]]
  for at, attachment in pole.attachments {
    inches = planned[at] - attachment.height
    exact = attachment.height + inches.sign() * max(inches.abs(), shortest)
    all = all.map(above => above + [planned[at]]) + all.map(above => above + [exact])
  }

  all
}

// Of the lengthenings that keep the rules, returns the one with the most lowerings, and then
// raises.
fn best_lengthening(
  chosen: Arrangement,
  pole: Int,
  poles: [Pole],
  clearances: Clearances,
  shortest: Int,
) -> Arrangement {
  Arrangement { strand, heights: planned } = chosen
  positions = List.filled_by(planned.size, at => at)
  allowed = every_lengthening(planned, poles[pole], shortest).filter(heights => {
    obeys_the_spec(heights + [strand], poles[pole], clearances)
      and heights.reversed().is_sorted()
      and positions.all(at => {
        (heights[at] > strand) == (planned[at] > strand) or not has_line(at, pole, poles)
      })
  })

  best = allowed.max_by(
    heights => (
      positions.count(at => heights[at] < planned[at]),
      positions.count(at => heights[at] > planned[at]),
    )
  )
  Arrangement { strand, heights: best else panic("the plan itself keeps the rules") }
}

// These poles are crowded, and have lines beyond both limits, so that moves go every way.
fn random_pole(edit rng: random.Rng, at: Int) -> Pole {
  heights = List.filled_by(rng.below(6), _ => rng.below(24)).sorted().reversed()
  Pole {
    number: "{at}",
    span_from: if at > 0 and rng.below(4) > 0 { rng.below(at) } else { none },
    usable_from: rng.below(6),
    usable_to: 15 + rng.below(9),
    lowest_power: 24,
    attachments: heights.map(height => Attachment { owner: rng.below(3), height }),
  }
}

test "matches a search of every set of moves to lengthen" (seed: u64) {
  var rng = random.new(seed)
  poles = List.filled_by(20, at => random_pole(edit rng, at))
  clearances = Clearances { spacing: 1 + rng.below(4), safety_gap: 1 + rng.below(6) }
  shortest = 1 + rng.below(8)
  planned = lay_out(poles, clearances).placements
  for at, placement in lengthen_moves(planned, poles, clearances, shortest) {
    expect placement == match planned[at] {
      :attach(chosen) => :attach(best_lengthening(chosen, at, poles, clearances, shortest))
      :replace(slot) => :replace(slot)
    }
  }
}
