#!/usr/bin/env python3
# Plans a long route with one very crowded pole, carries out the moves in the saved emails, and checks
# the poles that result.
import collections
import email
import json
import os
import pathlib
import random
import re
import subprocess

POLE_COUNT, SPACING, SAFETY_GAP = 20_000, 12, 40
rng = random.Random(1)
names = [f"Télécom {number}" for number in range(30)]


def random_pole(number, count, power):
    heights = [rng.randint(210, power - 30) for _ in range(count)]
    return {
        "number": f"P{number}",
        "usable_from": 216,
        "usable_to": power - rng.randint(20, 50),
        "lowest_power": power,
        "attachments": [{"owner": rng.choice(names), "height": height} for height in heights],
    }


def run(*arguments):
    command = [os.environ["PROGRAM"], *arguments]
    done = subprocess.run(command, capture_output=True, text=True, check=True)
    assert sorted(done.stderr.splitlines()) == sorted(warnings), done.stderr
    return done.stdout


poles = [random_pole(n, rng.randint(0, 12), rng.randint(270, 450)) for n in range(POLE_COUNT)]
poles.append(random_pole(POLE_COUNT, 200, 3000))
survey = {
    "engineer": {"name": "Dana", "email": "dana@poles.example"},
    "attachers": [{"name": name, "email": f"{at}@x.example"} for at, name in enumerate(names)],
    "new_attacher": names[0],
    "poles": poles,
}
pathlib.Path("survey.json").write_text(json.dumps(survey))

warnings = [
    f"make-ready: warning: pole {pole['number']}: {owner} is listed more than once at {height} in"
    for pole in poles
    for (owner, height), count in collections.Counter(
        (each["owner"], each["height"]) for each in pole["attachments"]
    ).items()
    if count > 1
]
assert warnings

report = run("plan", "survey.json")
strands = {pole: int(at) for pole, at in re.findall(r"Pole (\w+): new strand at (\d+)", report)}
run("write", "survey.json", "emails")

moves, emailed = {pole["number"]: [] for pole in poles}, []
for path in pathlib.Path("emails").iterdir():
    message = email.message_from_bytes(path.read_bytes())
    owner = names[int(re.search(r"<(\d+)@", message["To"])[1])]
    text = message.get_payload(decode=True).decode()
    if path.name == "summary.eml":
        summary = text
    else:
        assert all(re.search("raise|lower", line) for line in re.findall(r"P\d+.*", text)), path
    for pole, way, old, new in re.findall(r"(P\d+) +(raise|lower) +(\d+) +(\d+)", text):
        moves[pole].append((owner, int(old), int(new)))
        emailed.append((pole, f"{owner}: {way} from {old} to {new} in"))

# The summary has each pole exactly once, and no move.
replaced = set(re.findall(r"Pole (P\d+)", summary))
heights_told = [(pole, int(at)) for pole, at in re.findall(r"(P\d+) +(\d+)\r?\n", summary)]
assert sorted(re.findall(r"P\d+", summary)) == sorted(pole["number"] for pole in poles)
assert not re.search("raise|lower", summary)

# The plan that the engineer reads has the same moves, replacements and strands as the emails.
printed = [
    (pole, line.strip())
    for pole, lines in re.findall(r"^Pole (\w+): .*\n((?:  .*\n)*)", report, re.MULTILINE)
    for line in lines.splitlines()
]
assert sorted(printed) == sorted(emailed)
assert set(re.findall(r"Pole (\w+): needs replacement", report)) == replaced
assert list(strands.items()) == heights_told

for pole in poles:
    number, attachments = pole["number"], pole["attachments"]
    top = min(pole["usable_to"], pole["lowest_power"] - SAFETY_GAP)
    assert (number in replaced) == (top - len(attachments) * SPACING < pole["usable_from"]), pole
    if number in replaced:
        assert moves[number] == [] and number not in strands, pole
        continue

    unmoved = [(attachment["owner"], attachment["height"]) for attachment in attachments]
    for owner, old, _ in moves[number]:
        unmoved.remove((owner, old))
    changes = [(at, at) for _, at in unmoved] + [(old, new) for _, old, new in moves[number]]
    heights = [new for _, new in sorted(changes)]
    assert heights == sorted(heights), pole

    lines = sorted(heights + [strands[number]])
    assert pole["usable_from"] <= lines[0] and lines[-1] <= top, pole
    assert all(upper - lower >= SPACING for lower, upper in zip(lines, lines[1:])), pole

total = sum(len(on_pole) for on_pole in moves.values())
assert report.endswith(f"{len(poles):,} poles, {total:,} moves, {len(replaced):,} replacements\n")
