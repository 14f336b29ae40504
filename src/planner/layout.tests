import random
import survey { Attachment }
import ./poles { pole_with, usual }
import ./search { every_valid_arrangement, score }

// A slow model of the choice of a plan: no crossing, then the fewest moves, then the fewest inches,
// and then the highest strand on the first pole that differs.

// One way to do a pole has its `score`, and says of each attachment whether it's above the strand.
data Way { placement: Placement, is_above: List<Bool>, score: (Int, Int, Int) }

// Other poles only see which attachments are above the strand, so just the best way to have each
// set of them there is kept, best first. Of two with the same score, that's the one with the higher
// attachments.
fn ways_to_do(pole: Pole, clearances: Clearances) -> List<Way> {
  var ways = List<Way>()
  valid = every_valid_arrangement(pole, clearances)
  for arrangement in valid.sorted_by(
    one => (score(pole, one), one.heights.map(height => -height))
  ) {
    is_above = arrangement.heights.map(height => height > arrangement.strand)
    if ways.any(way => way.is_above == is_above) { continue }
    ways.push(Way { placement: :attach(arrangement), is_above, score: score(pole, arrangement) })
  }

  if not ways.is_empty() { return ways }
  List.filled_by(pole.attachments.size + 1, slot => Way {
    placement: :replace(slot),
    is_above: List.filled_by(pole.attachments.size, at => at < slot),
    score: (0, 0, slot),
  })
}

// Returns whether each of the owner's attachments is above the strand, from the top down.
fn sides_of(owner: Int, pole: Pole, way: Way) -> List<Bool> {
  var sides = List<Bool>()
  for at, attachment in pole.attachments {
    if attachment.owner == owner { sides.push(way.is_above[at]) }
  }

  sides
}

fn has_crossing(one: Pole, one_way: Way, next: Pole, next_way: Way) -> Bool {
  one.attachments.any(attachment => {
    here = sides_of(attachment.owner, one, one_way)
    there = sides_of(attachment.owner, next, next_way)
    here.first_items(there.size) != there.first_items(here.size)
  })
}

// Smaller is better: the moves, the inches, and then how low the strand is on each pole in turn.
fn rank(plan: [Way]) -> (Int, Int, List<(Int, Int)>) {
  lowness = plan.map(way => (way.score.2, way.is_above.count(is_above => is_above)))
  (plan.sum(way => way.score.0), plan.sum(way => way.score.1), lowness)
}

fn best_of_every_plan(poles: [Pole], clearances: Clearances) -> List<Placement> {
  var plans: List<List<Way>> = [[]]
  for pole in poles {
    var longer = List<List<Way>>()
    for way in ways_to_do(pole, clearances) {
      for plan in plans {
        if pole.span_from is some(from) and has_crossing(poles[from], plan[from], pole, way) {
          continue
        }

        longer.push(plan + [way])
      }
    }

    plans = longer
  }

  best = plans.min_by(plan => rank(plan)) else panic("the strand can always go on top")
  best.map(way => way.placement)
}

// These poles are small and have few owners, so that ties, swaps and replacements are common.
fn random_pole(edit rng: random.Rng, at: Int) -> Pole {
  heights = List.filled_by(rng.below(5), _ => rng.below(11)).sorted().reversed()
  Pole {
    number: "{at}",
    span_from: if at > 0 and rng.below(6) > 0 { rng.below(at) } else { none },
    usable_from: rng.below(3),
    usable_to: 5 + rng.below(6),
    lowest_power: 11,
    attachments: heights.map(height => Attachment { owner: rng.below(3), height }),
  }
}

test "matches a search of every plan" (seed: u64) {
  var rng = random.new(seed)
  poles = List.filled_by(1 + rng.below(6), at => random_pole(edit rng, at))
  clearances = Clearances { spacing: 1 + rng.below(2), safety_gap: 1 + rng.below(2) }
  expect lay_out(poles, clearances) == Layout {
    placements: best_of_every_plan(poles, clearances),
    moves_alone: poles.map(pole => ways_to_do(pole, clearances)[0].score.0),
  }
}

test "a tie goes to the higher strand, even if that's under more lines" {
  // The first branch keeps the strand between owners 0 and 2. Going under owner 1 costs the crowded
  // pole 13 more inches than going over it, and saves the other two branches 9 and 4.
  crowded = pole_with([124, 100, 100, 100, 87], usable_from: 0, usable_to: 148)
  branches: List<Pole> = [
    pole_with([124, 0], owners: [0, 2], span_from: 0, usable_from: 0, usable_to: 124),
    pole_with([11], owners: [1], span_from: 0, usable_from: 0, usable_to: 13),
    pole_with([8], owners: [1], span_from: 0, usable_from: 0, usable_to: 12),
  ]

  // The other plan has the strand at 112, over owner 1.
  expect lay_out([crowded] + branches, usual).placements[0]
    == :attach(Arrangement { strand: 124, heights: [148, 136, 112, 100, 87] })
}

test "the inches of a route add up beyond the largest Int" {
  most = Int.max_value()
  first = pole_with([most - 1], usable_from: 0, usable_to: 12, lowest_power: most)
  poles = [first, Pole { ..first, span_from: 0 }, Pole { ..first, span_from: 1 }]
  expect lay_out(poles, usual).placements
    == List.filled(3, Placement.attach(Arrangement { strand: 0, heights: [12] }))
}
