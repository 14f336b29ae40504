// Lays out the tables in the letters. They look just as `unicode.format_table` would make them, and
// letters.tests checks that. But that function has no claims, so with it there'd be no proof that a
// letter's rows have the plan's heights.
part proofs/tables

import unicode { Align }

// A pole's number, which may be in any script, and then the other cells, which are ASCII.
internal data Row<n> { pole: Text, cells: [Text; n] }

internal spec fn words_in(line: [u8]) -> [List<u8>] {
  line.parts(' ').filter(word => word.size > 0)
}

// The line has the pole's number, then these words, and nothing else.
internal spec fn has_words(line: [u8], pole: [u8], words: [List<u8>]) -> Bool {
  line.starts_with(pole + " ") and words_in(line[pole.size + 1..]) == words
}

spec fn are_words(cells: [Text]) -> Bool {
  every cell in cells { cell.size > 0 and not cell.has(' ') }
}

internal spec fn has_line_break(pole: [u8], cells: [Text]) -> Bool {
  pole.has('\n') or any cell in cells { cell.has('\n') }
}

// The line has the row's cells in order, and no line break of its own.
spec fn shows(line: [u8], pole: [u8], cells: [Text]) -> Bool {
  has_words(line, pole, cells.flat_map(cell => words_in(cell)))
    and line.has('\n') == has_line_break(pole, cells)
}

// Returns a line for each row. The poles are aligned left, and the other cells by `alignments`.
internal fn table_of<n>(rows: [Row<n>], alignments: [Align; n]) -> List<Text> {
  require n > 0
  claim result.size == rows.size
  claim every at, row in rows { shows(result[at], row.pole, row.cells) }

  // A row of single words, as all are but the headings, reads back as its cells.
  claim every at, row in rows {
    if are_words(row.cells) { has_words(result[at], row.pole, row.cells) }
  } by {
    words_stay_whole(row.cells)
  }

  var pole_width = 0, widths = [0; n]
  for row in rows {
    pole_width = max(pole_width, unicode.display_width(row.pole))
    for column, cell in row.cells { widths[column] = max(widths[column], cell.size) }
  }

  rows.map(row => line_of(row.pole, row.cells, pole_width, widths, alignments))
}

fn line_of(pole: Str, cells: [Text], pole_width: Int, widths: [Int], alignments: [Align]) -> Text {
  require cells.size > 0
  claim shows(result, pole, cells)

  var line = ""
  line.reserve(pole_width + widths.sum(width => width + 2))
  line.add(pole)

  // Padding on a cell's right is owed until the next cell, so that no line ends with spaces.
  var owed = pole_width - unicode.display_width(pole)
  for column, cell in cells {
    // The line shows the cells so far. Until the first, no gap follows the pole.
    invariant if column == 0 { line == pole } else { shows(line, pole, cells[..column]) }

    padding = widths[column] - cell.size
    is_right = alignments[column] is :right
    spec before = line
    add_gap(edit line, if is_right { owed + padding } else { owed })
    proof cell_is_added(before, line[before.size..], pole, cells, column)
    line.add(cell)
    owed = if is_right { 0 } else { padding }
  }

  line
}

// Adds the spaces between two cells.
fn add_gap(edit line: Text, padding: Int) {
  require padding >= 0
  claim line.starts_with(old line) and is_gap(line[(old line).size..])

  for _ in 0..padding + 2 { line.push(' ') }
}
