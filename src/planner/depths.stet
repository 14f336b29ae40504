// Fits a sequence of depths that never decreases to a sequence of wanted ones. This is the search
// at the heart of the planner, with the pole's geometry taken out. `Space`, in arranging.stet,
// turns a line's height into its depth and back.
part proofs/depths

// Costs compare by `moves` first, so the `inches` that they add up to only break ties.
internal data Cost { moves: Int = 0, inches: i128 = 0 }

Cost is Ordered

// The most that `count` items can cost, which is far too little to overflow.
internal spec fn is_cost_within(cost: Cost, count: Int) -> Bool {
  0 <= cost.moves <= count and 0 <= cost.inches <= count * (1 << 64)
}

internal fn Cost.add(self, other: Cost) -> Cost {
  proved require is_cost_within(self, 1 << 56) and is_cost_within(other, 1 << 56)

  Cost { moves: @moves + other.moves, inches: @inches + other.inches }
}

internal data Fit { depths: List<Int>, cost: Cost }

internal spec fn is_allowed(depths: [Int], limit: Int) -> Bool {
  (every depth in depths { 0 <= depth <= limit }) and is_rising(depths)
}

internal spec fn is_rising(depths: [Int]) -> Bool {
  every i in 0..depths.size {
    every j in i..depths.size { depths[i] <= depths[j] }
  }
}

// An item moves if it wants a depth and gets another.
internal spec fn item_moves(want: Int?, depth: Int) -> Int {
  if want is some(wanted) and wanted != depth { 1 } else { 0 }
}

// How many items move to get these depths, which may be for just the first of them.
internal spec fn fit_moves(wanted: [Int?], depths: [Int]) -> Int {
  if depths.size == 0 or depths.size > wanted.size { return 0 }
  last = depths.size - 1
  fit_moves(wanted, depths[..last]) + item_moves(wanted[last], depths[last])
}

// Returns a depth from 0 to `limit` for each item, none of them less than the one before it. As few
// items as possible move from their wanted depth, and then by as few inches as possible in total.
// Any tie that's left goes to the smaller depths. An item that wants none is free to go anywhere.
internal fn closest_fit(wanted: [Int?], limit: Int) -> Fit {
  require limit >= 0
  claim result.depths.size == wanted.size and is_allowed(result.depths, limit)
  claim result.cost.moves == fit_moves(wanted, result.depths)
  claim is_cost_within(result.cost, wanted.size)
  claim every other: List<Int> {
    if other.size == wanted.size and is_allowed(other, limit) {
      result.cost.moves <= fit_moves(wanted, other)
    }
  }

  stops = useful_depths(wanted, limit)

  // costs[count][stop] is the least cost of the first `count` items, at depths up to stops[stop].
  var costs = List<List<Cost>>()
  costs.reserve(wanted.size + 1)
  costs.push(List.filled(stops.size, Cost {}))
  for count, want in wanted {
    invariant is_table(costs, stops, wanted, count)
    invariant every cost in costs[count] { is_cost_within(cost, count) }

    costs.push(next_row(costs[count], want, stops))
  }

  last = stops.size - 1
  prove every other: List<Int> {
    if other.size == wanted.size and is_allowed(other, limit) {
      costs[wanted.size][last].moves <= fit_moves(wanted, other)
    }
  } by {
    table_is_least(costs, stops, wanted, limit, other, last)
  }

  Fit {
    depths: trace_back(costs, stops, wanted, wanted.size, last),
    cost: costs[wanted.size][last],
  }
}

// A best fit needs no depths but these, so the work doesn't grow with `limit`.
fn useful_depths(wanted: [Int?], limit: Int) -> List<Int> {
  require limit >= 0
  claim has_useful_depths(result, wanted, limit)

  var stops = List<Int>()
  stops.reserve(wanted.size + 1)
  stops.push(0)
  for want in wanted {
    if want is some(depth) { stops.push(depth.clamp(0, limit)) }
  }

  stops.sort()
  stops
}

// Extends the table of costs by one item.
fn next_row(previous: [Cost], want: Int?, stops: [Int]) -> List<Cost> {
  require previous.size == stops.size
  proved require every cost in previous { is_cost_within(cost, 1 << 56) }
  claim row_follows(result, previous, want, stops)
  claim every count: Size {
    if every cost in previous { is_cost_within(cost, count) } {
      every cost in result { is_cost_within(cost, count + 1) }
    }
  }

  var row = List<Cost>()
  row.reserve(stops.size)
  for stop, depth in stops {
    here = previous[stop].after_placing(want, depth)
    row.push(if stop > 0 and row[stop - 1] <= here { row[stop - 1] } else { here })
  }

  row
}

// Returns the cost once one more item has been put at this depth.
fn Cost.after_placing(self, want: Int?, depth: Int) -> Cost {
  proved require is_cost_within(self, 1 << 56)

  wanted = want else return self
  if depth == wanted { return self }
  Cost { moves: @moves + 1, inches: @inches + (i128(depth) - wanted).abs() }
}

// Returns the depths that cost costs[count][stop].
fn trace_back(
  costs: [List<Cost>],
  stops: [Int],
  wanted: [Int?],
  count: Int,
  stop: Int,
) -> List<Int> {
  proved require is_table(costs, stops, wanted, wanted.size) and is_rising(stops)
  proved require 0 <= count <= wanted.size and 0 <= stop < stops.size
  decreases count + stop
  claim terminates
  claim result.size == count and is_rising(result)
  claim every depth in result { stops[0] <= depth <= stops[stop] }
  claim fit_moves(wanted, result) == costs[count][stop].moves

  if count == 0 {
    var depths = List<Int>()
    depths.reserve(wanted.size)
    return depths
  }

  if stop > 0 and costs[count][stop] == costs[count][stop - 1] {
    return trace_back(costs, stops, wanted, count, stop - 1)
  }

  var depths = trace_back(costs, stops, wanted, count - 1, stop)
  depths.push(stops[stop])
  depths
}
