import survey { Clearances }
import unicode
import planner/planning { Work }

fn mailbox(name: Str, address: Str) -> smtp.Mailbox {
  smtp.Mailbox { name, address: smtp.Address.parse(address) else panic("that's an address") }
}

// The letters take their poles from the plan, so this survey needs none.
fn parties() -> Survey {
  Survey {
    engineer: mailbox("Dana", "dana@poles.example"),
    attachers: [
      mailbox("Cable", "ops@cable.example"),
      mailbox("Phone", "ops@phone.example"),
      mailbox("Fiber", "ops@fiber.example"),
    ],
    new_attacher: 2,
    clearances: Clearances { spacing: 12, safety_gap: 40 },
    shortest_move: 1,
    poles: [],
  }
}

// Each move is its owner, its old height and its new one.
fn pole_with(number: Str, moves: [(Size, Int, Int)]) -> PolePlan {
  work: Work =
    :attach(270, moves.map(((owner, from, to)) => Move { pole: number, owner, from, to }))
  PolePlan { number, work }
}

fn letters_of(poles: [PolePlan]) -> List<Letter> { letters_for(Plan { poles }, parties()) }

test "a notice lists its attacher's moves on every pole, and nobody else's" {
  letters = letters_of([
    pole_with("A-1", [(0, 250, 252), (1, 230, 228), (0, 220, 216)]),
    pole_with("A-2", []),
    pole_with("A-300", [(0, 99, 216)]),
  ])
  expected = """
    To Cable:

    Please move 3 attachments to make room for a new strand by Fiber.
    Heights are in inches.

    Pole   Move   Old height  New height
    A-1    raise         250         252
    A-1    lower         220         216
    A-300  raise          99         216

    Dana

    """
  expect letters.map(letter => letter.name) == ["notice-1-cable", "notice-2-phone", "summary"]
  expect letters[0].subject == "Make-ready notice for Fiber: 3 attachments to move"
  expect letters[0].text == expected
}

test "the summary lists the poles to replace, and the strand's height on the others" {
  letters = letters_of([
    PolePlan { number: "A-1", work: :replace },
    pole_with("A-2", []),
    PolePlan { number: "A-3", work: :replace },
    PolePlan { number: "A-1000", work: :attach(99, []) },
  ])
  expected = """
    To Fiber:

    No arrangement fits your new strand on these poles, so they need replacement:

    Pole A-1
    Pole A-3

    Once a pole's moves are made, attach your strand at this height, in inches:

    Pole    Strand height
    A-2               270
    A-1000             99

    Dana

    """
  expect letters.size == 1
  expect letters[0].to.address.as_str() == "ops@fiber.example"
  expect letters[0].subject == "Make-ready summary: 2 of 4 poles to replace"
  expect letters[0].text == expected
}

test "the summary has no table if no pole takes the strand" {
  sentence = "No arrangement fits your new strand on these poles, so they need replacement:"
  expect letters_of([PolePlan { number: "A-1", work: :replace }])[0].text
    == "To Fiber:\n\n{sentence}\n\nPole A-1\n\nDana\n"
  expect letters_of([])[0].text
    == "To Fiber:\n\nNo pole needs replacement for your new strand.\n\nDana\n"
}

test "a new attacher with moves of its own gets a notice as well as the summary" {
  letters = letters_of([pole_with("A-1", [(2, 250, 252)])])
  expected = """
    To Fiber:

    No pole needs replacement for your new strand.

    Once a pole's moves are made, attach your strand at this height, in inches:

    Pole  Strand height
    A-1             270

    Dana

    """
  expect letters.map(letter => letter.name) == ["notice-3-fiber", "summary"]
  expect letters[1].text == expected
}

test "any attacher's name gives a short, safe file name" {
  expect name_suffix("AT&T West, Inc.") == "-at-t-west-inc"
  expect name_suffix("../é") == ""
  expect name_suffix("a".repeat(300)).size == max_suffix_bytes
}

// Otherwise, `--only` with the name of an email that wasn't sent could send another one twice.
test "attachers whose names have the same letters get emails with different names" {
  attachers = ["A&B", "A B", "summary"].map(name => mailbox(name, "ops@shared.example"))
  plan = Plan { poles: [pole_with("A-1", [(0, 250, 252), (1, 230, 228), (2, 220, 216)])] }
  expect letters_for(plan, Survey { ..parties(), attachers }).map(letter => letter.name)
    == ["notice-1-a-b", "notice-2-a-b", "notice-3-summary", "summary"]
}

type Owner = Size where it < 3

test "each move is on one row of one email, which goes to its owner" (owners: List<List<Owner>>) {
  poles = List.filled_by(owners.size, at => {
    pole_with("<{at}>", List.filled_by(owners[at].size, i => (Size(owners[at][i]), i, i + 1000)))
  })

  var found = List<(Text, Text)>()
  for letter in letters_of(poles) {
    for line in letter.text.lines() {
      if line.contains("<") { found.push((line.words().list().join(" "), letter.to.name)) }
    }
  }

  // The only other line about a pole is the summary's, with just the strand's height.
  var expected = List<(Text, Text)>()
  for at, on_pole in owners {
    expected.push(("<{at}> 270", "Fiber"))
    for i, owner in on_pole {
      expected.push(("<{at}> raise {i} {i + 1000}", parties().attachers[owner].name))
    }
  }

  expect found.sorted() == expected.sorted()
}

fn library_table(moves: [Move]) -> Text {
  var rows: List<List<Text>> = [["Pole", "Move", "Old height", "New height"]]
  for move in moves {
    rows.push([move.pole, move.direction(), "{move.from}", "{move.to}"])
  }

  unicode.format_table(rows, [:left, :left, :right, :right])
}

// The proofs say what's on each row, and leave its spacing open.
test "a notice's columns line up as the library's do" (first: Move, others: List<Move>) {
  wide = Move { pole: "電柱 7-é", owner: 0, from: 12_345_678_901, to: 216 }
  for moves in [[first] + others, [first, wide] + others] {
    expect move_table(moves).join("\n") + "\n" == library_table(moves)
  }
}

fn library_strand_table(strands: [Strand]) -> Text {
  var rows: List<List<Text>> = [["Pole", "Strand height"]]
  for strand in strands { rows.push([strand.pole, "{strand.height}"]) }
  unicode.format_table(rows, [:left, :right])
}

test "the summary's columns line up as the library's do" (first: Strand, others: List<Strand>) {
  wide = Strand { pole: "電柱 7-é", height: 123_456_789_012_345 }
  for strands in [[first] + others, [first, wide] + others] {
    expect strand_table(strands).join("\n") + "\n" == library_strand_table(strands)
  }
}
