#!/usr/bin/env python3
# Plans 100,000 poles in one row, and then all branching from the first. It carries out the printed
# moves, and checks for crossings and that the extra moves are counted from the plan with no spans.
import random

from harness import new_heights, read_plan, run, write_survey

POLE_COUNT = 100_000
TIME_LIMIT = 20  # seconds. A plan takes about one, and this leaves room for a slow machine.
rng = random.Random(1)
names = ["Cable", "Phone", "Signals", "Fiber"]


def random_pole(number):
    heights = sorted(rng.sample(range(214, 280), rng.randint(0, 5)), reverse=True)
    return {
        "number": f"P{number}",
        "usable_from": 216,
        "usable_to": 330,
        "lowest_power": rng.randint(290, 350),
        "attachments": [{"owner": rng.choice(names), "height": height} for height in heights],
    }


def plan_survey(poles):
    write_survey(names, poles)
    return read_plan(run("plan", timeout=TIME_LIMIT).stdout)


# Returns the places that the strand may have: one, or all of them on a replaced pole. A place says,
# for each owner, whether each of its attachments is above the strand.
def places_on(pole, plan):
    attachments, moves = pole["attachments"], new_heights(plan)
    heights = [moves.get(each["height"], each["height"]) for each in attachments]
    return [
        [
            [height > at for each, height in zip(attachments, heights) if each["owner"] == name]
            for name in names
        ]
        for at in (heights + [0] if plan.strand is None else [plan.strand])
    ]


def is_clear(one, other):
    return all(here == there for ends in zip(one, other) for here, there in zip(*ends))


poles = [random_pole(number) for number in range(POLE_COUNT)]
poles[0]["attachments"] = [{"owner": name, "height": 270 - 15 * at} for at, name in enumerate(names)]
alone, _ = plan_survey(poles)

for comes_from in [lambda at: at - 1, lambda at: 0]:
    for at in range(1, POLE_COUNT):
        poles[at]["span_from"] = f"P{comes_from(at)}"
    plans, totals = plan_survey(poles)
    assert len(plans) == POLE_COUNT

    places = [places_on(pole, plan) for pole, plan in zip(poles, plans)]
    for at in reversed(range(1, POLE_COUNT)):
        before = places[comes_from(at)]
        before[:] = [one for one in before if any(is_clear(one, other) for other in places[at])]
        assert before, f"the strand crosses a line on the way to P{at}"

    total = 0
    for plan, plan_alone in zip(plans, alone):
        assert (plan.strand is None) == (plan_alone.strand is None), plan
        extra = len(plan.moves) - len(plan_alone.moves)
        assert plan.extra_moves == (extra or None), plan
        total += extra

    assert total > 1 and totals[1:] == [f"{POLE_COUNT - 1:,} spans, {total:,} extra moves"], totals
