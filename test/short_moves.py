#!/usr/bin/env python3
# Plans a route of 100,000 poles with and without a shortest move. It checks that only the short moves
# differ, that the poles are still safe, and that the warnings and the saved notices match the plan.
import email
import json
import os
import pathlib
import random
import re
import subprocess

POLE_COUNT, SPACING, SAFETY_GAP, SHORTEST = 100_000, 12, 40, 4
rng = random.Random(1)
names = ["Cable", "Phone", "Signals", "Fiber"]


def random_pole(number):
    heights = sorted(rng.sample(range(212, 280), rng.randint(0, 5)), reverse=True)
    return {
        "number": f"P{number}",
        "span_from": f"P{number - 1}" if number > 0 else None,
        "usable_from": 216,
        "usable_to": rng.randint(270, 330),
        "lowest_power": rng.randint(290, 350),
        "attachments": [{"owner": rng.choice(names), "height": height} for height in heights],
    }


poles = [random_pole(number) for number in range(POLE_COUNT)]


def run(*arguments, **fields):
    survey = {
        "engineer": {"name": "Dana", "email": "dana@poles.example"},
        "attachers": [{"name": name, "email": f"{name}@x.example"} for name in names],
        "new_attacher": names[0],
        "poles": poles,
    }
    pathlib.Path("survey.json").write_text(json.dumps(survey | fields))
    command = [os.environ["PROGRAM"], *arguments]
    return subprocess.run(command, capture_output=True, text=True, check=True)


def pole_texts(report):
    return re.findall(r"^Pole .*\n(?:  .*\n)*", report, re.M)


def moves_in(text):
    found = re.findall(r"(\w+): (raise|lower) from (\d+) to (\d+)", text)
    return [(owner, way, int(old), int(new)) for owner, way, old, new in found]


def is_safe(pole, strand, moves):
    heights = [moves.get(each["height"], each["height"]) for each in pole["attachments"]]
    lines = sorted(heights + [strand])
    return (
        heights == sorted(heights, reverse=True)
        and pole["usable_from"] <= lines[0]
        and lines[-1] <= min(pole["usable_to"], pole["lowest_power"] - SAFETY_GAP)
        and all(upper - lower >= SPACING for lower, upper in zip(lines, lines[1:]))
    )


plain = run("plan", "survey.json")
longer = run("plan", "survey.json", shortest_move=SHORTEST)
assert plain.stderr == "" and plain.stdout != longer.stdout
assert re.sub(r" to \d+ in", "", plain.stdout) == re.sub(r" to \d+ in", "", longer.stdout)

printed, warnings = [], []
for pole, before, after in zip(poles, pole_texts(plain.stdout), pole_texts(longer.stdout)):
    if "replacement" in after:
        continue

    strand = int(re.search(r"strand at (\d+)", after)[1])
    moves = {old: new for _, _, old, new in moves_in(after)}
    assert is_safe(pole, strand, moves), after
    for owner, way, old, planned in moves_in(before):
        exact = old + max(abs(planned - old), SHORTEST) * (1 if way == "raise" else -1)
        printed.append((owner, pole["number"], way, str(old), str(moves[old])))
        if moves[old] != exact:
            assert moves[old] == planned and not is_safe(pole, strand, moves | {old: exact}), after
            warnings.append(
                f"make-ready: warning: pole {pole['number']}: {owner}: {way} from {old} to {planned} in"
                f" has no room to be lengthened to {SHORTEST} in"
            )

assert warnings and longer.stderr.splitlines() == warnings

written = run("write", "survey.json", "emails", shortest_move=SHORTEST)
assert written.stderr == longer.stderr
emailed = []
for path in pathlib.Path("emails").glob("notice-*"):
    message = email.message_from_bytes(path.read_bytes())
    owner = re.search(r"<(\w+)@", message["To"])[1]
    text = message.get_payload(decode=True).decode()
    emailed += [(owner, *row) for row in re.findall(r"(P\d+) +(raise|lower) +(\d+) +(\d+)", text)]

assert sorted(emailed) == sorted(printed)
