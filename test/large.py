#!/usr/bin/env python3
# Plans a long route with one very crowded pole, carries out the moves in the saved emails, and checks
# the poles that result.
import collections
import random
import re

from harness import SAFETY_GAP, SPACING, read_emails, read_plan, run, write_survey

POLE_COUNT = 20_000
rng = random.Random(1)
names = [f"Télécom {number}" for number in range(30)]


def random_pole(number, count, power):
    heights = [rng.randint(210, power - 30) for _ in range(count)]
    return {
        "number": f"P{number}",
        "usable_from": 216,
        "usable_to": power - rng.randint(20, 50),
        "lowest_power": power,
        "attachments": [{"owner": rng.choice(names), "height": height} for height in heights],
    }


poles = [random_pole(n, rng.randint(0, 12), rng.randint(270, 450)) for n in range(POLE_COUNT)]
poles.append(random_pole(POLE_COUNT, 200, 3000))
write_survey(names, poles)

warnings = [
    f"make-ready: warning: pole {pole['number']}: {owner} is listed more than once at {height} in"
    for pole in poles
    for (owner, height), count in collections.Counter(
        (each["owner"], each["height"]) for each in pole["attachments"]
    ).items()
    if count > 1
]
assert warnings

planned, written = run("plan"), run("write", "emails")
for done in [planned, written]:
    assert sorted(done.stderr.splitlines()) == sorted(warnings), done.stderr

plans, totals = read_plan(planned.stdout)
emailed, summary = read_emails("emails", names)

# The summary has each pole exactly once, and no move.
replaced = set(re.findall(r"Pole (P\d+)", summary))
heights_told = [(pole, int(at)) for pole, at in re.findall(r"(P\d+) +(\d+)\r?\n", summary)]
assert sorted(re.findall(r"P\d+", summary)) == sorted(pole["number"] for pole in poles)
assert not re.search("raise|lower", summary)

# The plan that the engineer reads has the same moves, replacements and strands as the emails.
assert sorted(move for plan in plans for move in plan.moves) == sorted(emailed)
assert {plan.number for plan in plans if plan.strand is None} == replaced
assert [(plan.number, plan.strand) for plan in plans if plan.strand is not None] == heights_told
assert all(plan.extra_moves is None for plan in plans)

strands, moves = dict(heights_told), collections.defaultdict(list)
for move in emailed:
    moves[move.pole].append(move)

for pole in poles:
    number, attachments = pole["number"], pole["attachments"]
    top = min(pole["usable_to"], pole["lowest_power"] - SAFETY_GAP)
    assert (number in replaced) == (top - len(attachments) * SPACING < pole["usable_from"]), pole
    if number in replaced:
        assert moves[number] == [] and number not in strands, pole
        continue

    unmoved = [(attachment["owner"], attachment["height"]) for attachment in attachments]
    for move in moves[number]:
        unmoved.remove((move.owner, move.old))
    changes = [(at, at) for _, at in unmoved] + [(move.old, move.new) for move in moves[number]]
    heights = [new for _, new in sorted(changes)]
    assert heights == sorted(heights), pole

    lines = sorted(heights + [strands[number]])
    assert pole["usable_from"] <= lines[0] and lines[-1] <= top, pole
    assert all(upper - lower >= SPACING for lower, upper in zip(lines, lines[1:])), pole

assert totals == [f"{len(poles):,} poles, {len(emailed):,} moves, {len(replaced):,} replacements"]
