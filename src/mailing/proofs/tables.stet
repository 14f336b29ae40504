// Why a line that's put together from cells comes apart into the same words.
part of tables

spec fn is_gap(spaces: [u8]) -> Bool {
  spaces.size >= 2 and every byte in spaces { byte == ' ' }
}

proof fn cell_is_added(line: [u8], spaces: [u8], pole: [u8], cells: [Text], column: Int) {
  require 0 <= column < cells.size, is_gap(spaces)
  require if column == 0 { line == pole } else { shows(line, pole, cells[..column]) }
  claim shows(line + spaces + cells[column], pole, cells[..column + 1])

  cell = cells[column]
  if column == 0 {
    gap_parts_words([], spaces[1..], cell)
  } else {
    gap_parts_words(line[pole.size + 1..], spaces, cell)
  }
}

proof fn gap_parts_words(left: [u8], spaces: [u8], right: [u8]) {
  require spaces.size > 0, every byte in spaces { byte == ' ' }
  decreases spaces.size
  claim words_in(left + spaces + right) == words_in(left) + words_in(right)

  rest = spaces[1..] + right
  parts_join(left, ' ', rest)
  if spaces.size > 1 { gap_parts_words([], spaces[1..], right) }
}

proof fn words_stay_whole(cells: [Text]) {
  require are_words(cells)
  decreases cells.size
  claim cells.flat_map(cell => words_in(cell)) == cells

  if cells.last() is some(last) { words_stay_whole(cells[..cells.size - 1]) }
}
