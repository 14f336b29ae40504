import random
import smtp
import survey { Attachment, Clearances }

// A line is known on every pole by its owner, and how many of that owner's attachments are above
// it.
data LineName { owner: Size, rank: Int }

fn name_of(at: Int, pole: Pole) -> LineName {
  owner = pole.attachments[at].owner
  LineName { owner, rank: pole.attachments[..at].count(above => above.owner == owner) }
}

// Returns the positions of both lines' attachments, if both are on the pole.
fn find_both(pole: Pole, one: LineName, other: LineName) -> (Int, Int)? {
  names = List.filled_by(pole.attachments.size, at => name_of(at, pole))
  (try names.find(one), try names.find(other))
}

fn are_level(pole: Pole, one: LineName, other: LineName) -> Bool {
  (i, j) = find_both(pole, one, other) else return false
  height = pole.attachments[i].height
  pole.attachments[j].height == height
    and pole.attachments.count(attachment => attachment.height == height) == 2
}

// A slow model of the order of two lines that are level on the pole at `start`. It's their order on
// the earliest pole where they part, or if they never do, on the earliest that they reach.
fn goes_on_top(one: LineName, other: LineName, start: Int, poles: [Pole]) -> Bool {
  var reached: List<Int> = [start], next = 0
  while reached.get(next) is some(here) {
    next += 1
    if not are_level(poles[here], one, other) { continue }
    for there, pole in poles {
      is_span = pole.span_from == here or poles[here].span_from == there
      if is_span and find_both(pole, one, other) is not none { reached.push_unique(there) }
    }
  }

  reached.sort()
  deciding = reached.first_where(at => not are_level(poles[at], one, other)) else reached[0]
  (i, j) = find_both(poles[deciding], one, other) else panic("both lines reach that pole")
  i < j
}

fn in_parting_order(poles: [Pole]) -> List<Pole> {
  List.filled_by(poles.size, at => {
    pole = poles[at]
    var attachments = copy pole.attachments
    for i in 1..attachments.size {
      (first, second) = (name_of(i - 1, pole), name_of(i, pole))
      if are_level(pole, first, second) and goes_on_top(second, first, at, poles) {
        attachments.swap(i - 1, i)
      }
    }

    Pole { ..pole, attachments }
  })
}

// There are few heights and few owners, so that lines are often level on several poles in a row.
fn random_survey(seed: u64) -> Survey {
  var rng = random.new(seed)
  owner_count = 2 + rng.below(2)
  most_lines = 2 + rng.below(4)
  poles = List.filled_by(1 + rng.below(12), at => {
    line_count = max(rng.below(most_lines + 1), rng.below(most_lines + 1))
    heights = List.filled_by(line_count, _ => 240 + 10 * rng.below(most_lines / 2 + 1))
    Pole {
      number: "{at}",
      span_from: if at > 0 and rng.below(10) > 0 { at - 1 - rng.below(min(at, 3)) } else { none },
      usable_from: 216 + rng.below(30),
      usable_to: 300,
      lowest_power: 300 + rng.below(40),
      attachments: heights.sorted()
        .reversed()
        .map(height => { Attachment { owner: rng.below(owner_count), height } }),
    }
  })

  address = smtp.Address.parse("ops@poles.example") else panic("that's an address")
  Survey {
    engineer: smtp.Mailbox { name: "Dana", address },
    attachers: List.filled_by(3, at => smtp.Mailbox { name: "Owner {at}", address }),
    new_attacher: 0,
    clearances: Clearances { spacing: 12, safety_gap: 40 },
    shortest_move: 1 + rng.below(6),
    poles,
  }
}

test "the plan is the one for level lines in the order that they part in" (seed: u64) {
  surveyed = random_survey(seed)
  poles = in_parting_order(surveyed.poles)
  layout = lay_out(poles, surveyed.clearances)
  placed = lengthen_moves(layout.placements, poles, surveyed.clearances, surveyed.shortest_move)
  expect plan_survey(surveyed).poles
    == List.filled_by(poles.size, at => plan_pole(poles[at], placed[at], layout.moves_alone[at]))
}

// Nearly every pole has both lines, so they often part on several branches that disagree.
test "level lines follow their earliest parting on a route with many branches" (seed: u64) {
  var rng = random.new(seed)
  poles = List.filled_by(1 + rng.below(20), at => {
    first = rng.below(2)
    top = Attachment { owner: first, height: if rng.below(3) == 0 { 250 } else { 240 } }
    next = Attachment { owner: if rng.below(20) == 0 { 2 } else { 1 - first }, height: 240 }
    Pole {
      number: "{at}",
      span_from: if at > 0 { rng.below(at) } else { none },
      usable_from: 216,
      usable_to: 300,
      lowest_power: 310,
      attachments: [top, next],
    }
  })

  expect order_level_lines(poles) == in_parting_order(poles)
}

// Carries out the moves of two level lines that have different owners. It's none on a replaced
// pole.
fn ends_on_top(one: LineName, other: LineName, pole: Pole, work: Work) -> Bool? {
  :attach(_, moves) = work else return none
  (at, _) = try find_both(pole, one, other)
  height = pole.attachments[at].height
  ends = [one, other].map(line => {
    moves.first_where(move => move.owner == line.owner and move.from == height)?.to else height
  })

  ends[0] > ends[1]
}

test "lines that are level at both ends of a span end in the same order at both" (seed: u64) {
  surveyed = random_survey(seed)
  plan = plan_survey(surveyed)
  for at, pole in surveyed.poles {
    from = pole.span_from else continue
    before = surveyed.poles[from]
    for i in 1..pole.attachments.size {
      (one, other) = (name_of(i - 1, pole), name_of(i, pole))
      if one.owner != other.owner
          and are_level(pole, one, other)
          and are_level(before, one, other) {
        here = ends_on_top(one, other, pole, plan.poles[at].work) else continue
        there = ends_on_top(one, other, before, plan.poles[from].work) else continue
        expect here == there
      }
    }
  }
}
