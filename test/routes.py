#!/usr/bin/env python3
# Plans 100,000 poles in one row, and then all branching from the first. It carries out the printed
# moves, and checks for crossings and that the extra moves are counted from the plan with no spans.
import json
import os
import pathlib
import random
import re
import subprocess

POLE_COUNT = 100_000
TIME_LIMIT = 20  # seconds. A plan takes about one, and this leaves room for a slow machine.
rng = random.Random(1)
names = ["Cable", "Phone", "Signals", "Fiber"]


def random_pole(number):
    heights = sorted(rng.sample(range(214, 280), rng.randint(0, 5)), reverse=True)
    return {
        "number": f"P{number}",
        "usable_from": 216,
        "usable_to": 330,
        "lowest_power": rng.randint(290, 350),
        "attachments": [{"owner": rng.choice(names), "height": height} for height in heights],
    }


# Returns the lines of the plan for each pole, and then the totals.
def plan(poles):
    survey = {
        "engineer": {"name": "Dana", "email": "dana@poles.example"},
        "attachers": [{"name": name, "email": f"{name}@x.example"} for name in names],
        "new_attacher": names[0],
        "poles": poles,
    }
    pathlib.Path("survey.json").write_text(json.dumps(survey))
    command = [os.environ["PROGRAM"], "plan", "survey.json"]
    report = subprocess.check_output(command, text=True, timeout=TIME_LIMIT)
    return re.findall(r"^Pole .*\n(?:  .*\n)*", report, re.M), re.findall(r"^\d.*", report, re.M)


def moves_in(text):
    return {int(old): int(new) for old, new in re.findall(r"from (\d+) to (\d+)", text)}


# Returns the places that the strand may have: one, or all of them on a replaced pole. A place says,
# for each owner, whether each of its attachments is above the strand.
def places_on(pole, text):
    attachments, moves = pole["attachments"], moves_in(text)
    heights = [moves.get(each["height"], each["height"]) for each in attachments]
    strand = re.search(r"strand at (\d+)", text)
    return [
        [
            [height > at for each, height in zip(attachments, heights) if each["owner"] == name]
            for name in names
        ]
        for at in ([int(strand[1])] if strand else heights + [0])
    ]


def is_clear(one, other):
    return all(here == there for ends in zip(one, other) for here, there in zip(*ends))


poles = [random_pole(number) for number in range(POLE_COUNT)]
poles[0]["attachments"] = [{"owner": name, "height": 270 - 15 * at} for at, name in enumerate(names)]
alone, _ = plan(poles)

for comes_from in [lambda at: at - 1, lambda at: 0]:
    for at in range(1, POLE_COUNT):
        poles[at]["span_from"] = f"P{comes_from(at)}"
    texts, totals = plan(poles)
    assert len(texts) == POLE_COUNT

    places = [places_on(pole, text) for pole, text in zip(poles, texts)]
    for at in reversed(range(1, POLE_COUNT)):
        before = places[comes_from(at)]
        before[:] = [one for one in before if any(is_clear(one, other) for other in places[at])]
        assert before, f"the strand crosses a line on the way to P{at}"

    total = 0
    for text, text_alone in zip(texts, alone):
        assert ("replacement" in text) == ("replacement" in text_alone), text
        extra = len(moves_in(text)) - len(moves_in(text_alone))
        said = re.findall(r"  (\d+) extra moves? to avoid a crossing\n$", text)
        assert said == ([str(extra)] if extra else []), text
        total += extra

    assert total > 1 and totals[1:] == [f"{POLE_COUNT - 1:,} spans, {total:,} extra moves"], totals
