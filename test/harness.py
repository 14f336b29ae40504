# What the scripts that plan large surveys share: writing a survey, running the program, and reading
# back its plan and its emails. With no #! line, this file isn't run as a test.
import collections
import email
import json
import os
import pathlib
import re
import subprocess

SPACING, SAFETY_GAP = 12, 40  # the defaults, which these surveys use

# `way` is "raise" or "lower".
Move = collections.namedtuple("Move", "pole owner way old new")

# `strand` is None if the pole needs replacement, and `extra_moves` if the plan mentions none.
PolePlan = collections.namedtuple("PolePlan", "number strand moves extra_moves")

POLE_PLAN = re.compile(
    r"Pole (\w+): (?:needs replacement|new strand at (\d+) in)\n"
    r"((?:  .* in\n)*)"
    r"(?:  (\d+) extra moves? to avoid a crossing\n)?"
)


def write_survey(names, poles, **fields):
    """Saves survey.json. The first name is the new attacher's."""
    survey = {
        "engineer": {"name": "Dana", "email": "dana@poles.example"},
        "attachers": [{"name": name, "email": f"{at}@x.example"} for at, name in enumerate(names)],
        "new_attacher": names[0],
        "poles": poles,
    }
    pathlib.Path("survey.json").write_text(json.dumps(survey | fields))


def run(command, *arguments, timeout=None):
    """Runs a command on survey.json, which has to succeed."""
    line = [os.environ["PROGRAM"], command, "survey.json", *arguments]
    return subprocess.run(line, capture_output=True, text=True, check=True, timeout=timeout)


def read_plan(report):
    """Returns a PolePlan for each pole that `plan` printed, and then the lines of totals."""
    plans, at = [], 0
    while found := POLE_PLAN.match(report, at):
        number, strand, lines, extra = found.groups()
        moves = [read_move(number, line) for line in lines.splitlines()]
        plans.append(PolePlan(number, strand and int(strand), moves, extra and int(extra)))
        at = found.end()

    assert re.fullmatch(r"(\d.*\n)+", report[at:]), report[at:][:200]
    return plans, report[at:].splitlines()


def read_move(pole, line):
    found = re.fullmatch(r"  (.+): (raise|lower) from (\d+) to (\d+) in", line)
    assert found, line
    return Move(pole, found[1], found[2], int(found[3]), int(found[4]))


def read_emails(folder, names):
    """Returns the moves in the saved notices, each owned by its addressee, and the summary's text."""
    moves, summary = [], None
    for path in pathlib.Path(folder).iterdir():
        message = email.message_from_bytes(path.read_bytes())
        owner = names[int(re.search(r"<(\d+)@", message["To"])[1])]
        text = message.get_payload(decode=True).decode()
        if path.name == "summary.eml":
            summary = text
            continue

        # A notice mentions a pole only in the row of a move.
        assert path.name.startswith("notice-"), path
        for line in re.findall(r"P\d+[^\r\n]*", text):
            row = re.fullmatch(r"(P\d+) +(raise|lower) +(\d+) +(\d+)", line)
            assert row, (path, line)
            moves.append(Move(row[1], owner, row[2], int(row[3]), int(row[4])))

    return moves, summary


def new_heights(plan):
    """Returns each move's new height by its old one, for a pole with no two lines at one height."""
    return {move.old: move.new for move in plan.moves}
