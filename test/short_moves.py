#!/usr/bin/env python3
# Plans a route of 100,000 poles with and without a shortest move. It checks that only the short moves
# differ, that the poles are still safe, and that the warnings and the saved notices match the plan.
import random
import re

from harness import SAFETY_GAP, SPACING, new_heights, read_emails, read_plan, run, write_survey

POLE_COUNT, SHORTEST = 100_000, 4
rng = random.Random(1)
names = ["Cable", "Phone", "Signals", "Fiber"]


def random_pole(number):
    heights = sorted(rng.sample(range(212, 280), rng.randint(0, 5)), reverse=True)
    return {
        "number": f"P{number}",
        "span_from": f"P{number - 1}" if number > 0 else None,
        "usable_from": 216,
        "usable_to": rng.randint(270, 330),
        "lowest_power": rng.randint(290, 350),
        "attachments": [{"owner": rng.choice(names), "height": height} for height in heights],
    }


def is_safe(pole, strand, moves):
    heights = [moves.get(each["height"], each["height"]) for each in pole["attachments"]]
    lines = sorted(heights + [strand])
    return (
        heights == sorted(heights, reverse=True)
        and pole["usable_from"] <= lines[0]
        and lines[-1] <= min(pole["usable_to"], pole["lowest_power"] - SAFETY_GAP)
        and all(upper - lower >= SPACING for lower, upper in zip(lines, lines[1:]))
    )


poles = [random_pole(number) for number in range(POLE_COUNT)]
write_survey(names, poles)
plain = run("plan")
write_survey(names, poles, shortest_move=SHORTEST)
longer = run("plan")
assert plain.stderr == "" and plain.stdout != longer.stdout
assert re.sub(r" to \d+ in", "", plain.stdout) == re.sub(r" to \d+ in", "", longer.stdout)

plain_plans, _ = read_plan(plain.stdout)
longer_plans, _ = read_plan(longer.stdout)
warnings = []
for pole, before, after in zip(poles, plain_plans, longer_plans):
    assert before.number == after.number == pole["number"]
    if after.strand is None:
        continue

    strand, moves = after.strand, new_heights(after)
    assert is_safe(pole, strand, moves), after
    for _, owner, way, old, planned in before.moves:
        exact = old + max(abs(planned - old), SHORTEST) * (1 if way == "raise" else -1)
        if moves[old] != exact:
            assert moves[old] == planned and not is_safe(pole, strand, moves | {old: exact}), after
            warnings.append(
                f"make-ready: warning: pole {pole['number']}: {owner}: {way} from {old} to {planned} in"
                f" has no room to be lengthened to {SHORTEST} in"
            )

assert warnings and longer.stderr.splitlines() == warnings

assert run("write", "emails").stderr == longer.stderr
emailed, _ = read_emails("emails", names)
assert sorted(emailed) == sorted(move for plan in longer_plans for move in plan.moves)
