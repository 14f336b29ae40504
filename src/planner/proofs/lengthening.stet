// Why lengthening keeps a layout sound, and leaves no short move that has room.
part of lengthening

spec fn has_rows(joined: [List<Bool>], poles: [Pole]) -> Bool {
  joined.size == poles.size and every at, row in joined { row.size == poles[at].attachments.size }
}

// This attachment of this pole ends one of the lines, which run between the poles `from` and `to`.
spec fn is_end_of(lines: [Line], at: Int, pole: Int, from: Int, to: Int) -> Bool {
  any line in lines {
    (pole == from and at == line.from) or (pole == to and at == line.to)
  }
}
