// Fits a sequence of numbers that never decreases to a sequence of wanted ones. This is the search
// at the heart of the planner, with the pole's geometry taken out.

// Costs compare by `misses` first, so `distance` only breaks ties.
internal data Cost { misses: Int = 0, distance: i128 = 0 }

Cost is Ordered

internal data Fit { levels: List<Int>, cost: Cost }

// Returns a level from 0 to `limit` for each item, none of them less than the one before it. As few
// items as possible miss their wanted level, and then by as little as possible in total. Any tie
// that's left goes to the smaller levels. An item that wants none can go anywhere at no cost.
internal fn closest_fit(wanted: [Int?], limit: Int) -> Fit {
  require limit >= 0

  stops = useful_levels(wanted, limit)

  // costs[count][stop] is the least cost of the first `count` items, at levels up to stops[stop].
  var costs: List<List<Cost>> = [List.filled(stops.size, Cost {})]
  for count, want in wanted { costs.push(next_row(costs[count], want, stops)) }

  last = stops.size - 1
  Fit { levels: trace_back(costs, stops, wanted.size, last), cost: costs[wanted.size][last] }
}

// A best fit needs no levels but these, so the work doesn't grow with `limit`.
fn useful_levels(wanted: [Int?], limit: Int) -> List<Int> {
  require limit >= 0

  var stops: List<Int> = [0]
  for want in wanted {
    if want is some(level) { stops.push(level.clamp(0, limit)) }
  }

  stops.sort()
  stops
}

// Extends the table of costs by one item.
fn next_row(previous: [Cost], want: Int?, stops: [Int]) -> List<Cost> {
  var row = List<Cost>()
  for stop, level in stops {
    here = previous[stop].plus(want, level)
    row.push(if stop > 0 and row[stop - 1] <= here { row[stop - 1] } else { here })
  }

  row
}

fn Cost.plus(self, want: Int?, level: Int) -> Cost {
  wanted = want else return self
  if level == wanted { return self }
  Cost { misses: @misses + 1, distance: @distance + (i128(level) - wanted).abs() }
}

// Returns the levels that cost costs[count][stop].
fn trace_back(costs: [List<Cost>], stops: [Int], count: Int, stop: Int) -> List<Int> {
  if count == 0 { return [] }
  if stop > 0 and costs[count][stop] == costs[count][stop - 1] {
    return trace_back(costs, stops, count, stop - 1)
  }

  var levels = trace_back(costs, stops, count - 1, stop)
  levels.push(stops[stop])
  levels
}
