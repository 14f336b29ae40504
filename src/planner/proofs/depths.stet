// Why no allowed sequence has fewer moves than the table of costs says.
part of depths

spec fn has_useful_depths(stops: [Int], wanted: [Int?], limit: Int) -> Bool {
  stops.size > 0 and stops[0] == 0 and is_allowed(stops, limit) and every want in wanted {
    if want is some(depth) and 0 <= depth <= limit { stops.has(depth) }
  }
}

// Each cell is the better of putting the item at that stop and keeping it to the earlier stops.
spec fn row_follows(row: [Cost], previous: [Cost], want: Int?, stops: [Int]) -> Bool {
  row.size == stops.size and previous.size == stops.size and every stop in 0..stops.size {
    cell_follows(row, stop, previous[stop].moves + item_moves(want, stops[stop]))
  }
}

spec fn cell_follows(row: [Cost], stop: Int, moves_here: Int) -> Bool {
  0 <= stop < row.size
    and row[stop].moves <= moves_here
    and (stop == 0 or row[stop].moves <= row[stop - 1].moves)
    and (row[stop].moves == moves_here or (stop > 0 and row[stop] == row[stop - 1]))
}

// The table has the rows for the first `count` items.
spec fn is_table(costs: [List<Cost>], stops: [Int], wanted: [Int?], count: Int) -> Bool {
  0 <= count <= wanted.size
    and costs.size == count + 1
    and (every row in costs { row.size == stops.size })
    and (every cost in costs[0] { cost.moves == 0 })
    and every item in 0..count {
      row_follows(costs[item + 1], costs[item], wanted[item], stops)
    }
}

// Rounding each of `other`'s depths down to a stop keeps them in order and adds no move, since
// every wanted depth that's in range is a stop. The table has already tried those rounded depths.
proof fn table_is_least(
  costs: [List<Cost>],
  stops: [Int],
  wanted: [Int?],
  limit: Int,
  other: [Int],
  stop: Int,
) {
  require is_table(costs, stops, wanted, wanted.size), has_useful_depths(stops, wanted, limit)
  require other.size <= wanted.size, is_allowed(other, limit), 0 <= stop < stops.size
  require stop == stops.size - 1 or every depth in other { depth < stops[stop + 1] }
  decreases other.size + stop
  claim costs[other.size][stop].moves <= fit_moves(wanted, other)

  if other.size > 0 {
    last = other.size - 1
    prove row_follows(costs[last + 1], costs[last], wanted[last], stops)
    if other[last] < stops[stop] {
      table_is_least(costs, stops, wanted, limit, other, stop - 1)
    } else {
      table_is_least(costs, stops, wanted, limit, other[..last], stop)
      prove item_moves(wanted[last], stops[stop]) <= item_moves(wanted[last], other[last])
    }
  }
}
