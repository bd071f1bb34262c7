#!/usr/bin/env python3
# Runs each command of the built program, $PROGRAM, on far more than the spec speaks of: 20 factors
# of 10 values with 100 rules, and five years of assignments. It checks the answers by itself.
import datetime
import itertools
import json
import os
import random
import subprocess
import time

rng = random.Random(1)
factors = [f"f{number}" for number in range(20)]
values = [f"v{number}" for number in range(10)]

# No rule names v9, so a pair is possible unless a rule names just that pair.
rules = [{factor: rng.choice(values[:9]) for factor in rng.sample(factors, rng.choice([2, 3]))}
         for _ in range(100)]


def is_allowed(setup):
    return not any(rule.items() <= setup.items() for rule in rules)


def pairs_in(setup):
    return itertools.combinations(sorted(setup.items()), 2)


def run(*arguments):
    started = time.monotonic()
    output = subprocess.check_output([os.environ["PROGRAM"], *arguments], text=True)
    print(f"{arguments[0]}: {time.monotonic() - started:.1f} s")
    return output


with open("factors.txt", "w") as file:
    for factor in factors:
        print(f"factor {factor}:", ", ".join(values), file=file)
    for rule in rules:
        print("forbid:", ", ".join(map("=".join, rule.items())), file=file)
    print("unavailable: f0=v0", file=file)

# All but the last 100 have lapsed, and one in 50 is a failure that was never looked into.
past = []
while len(past) < 5 * 250 * 20:
    setup = {factor: rng.choice(values) for factor in factors}
    if is_allowed(setup):
        state = rng.choices(["passed", "blocked", "failed"], [46, 3, 1])[0]
        past.append({"setup": setup, "state": state, "changed": factors})
for assignment in past[-100:]:
    assignment["changed"] = []
with open("history.json", "w") as file:
    json.dump({"assignments": past}, file)

sheet = [line.split() for line in run("plan").splitlines()[1:21]]
assert [int(row[0]) for row in sheet] == list(range(len(past) + 1, len(past) + 21))
planned = [dict(zip(factors, row[1:])) for row in sheet]
assert all(is_allowed(setup) and setup["f0"] != "v0" for setup in planned)

# The last setup, which is for coverage, is given every factor's v9. Only the new one counts.
last = len(past) + 20
planned[-1] = dict.fromkeys(factors, "v9")
given = [f"{factor}=v9" for factor in factors]
assert run("swap", str(last), *reversed(given)) == f"Swapped #{last} for #{last + 1}: {', '.join(given)}\n"

run("record", "--passed", f"{len(past) + 1}-{last - 1},{last + 1}")
run("changed", "f1")

passed = planned + [row["setup"] for row in past[-100:] if row["state"] == "passed"]
covered = {pair for setup in passed for pair in pairs_in(setup) if "f1" not in dict(pair)}
total = 190 * 100 - len({frozenset(rule.items()) for rule in rules if len(rule) == 2})
missing = total - len(covered)
assert run("status").startswith(f"Covered {len(covered):,} of {total:,} pairs, with {missing:,} missing.")
assert len(run("missing").splitlines()) == missing

# Each of those failures fails its retest before another change, and a sheet is withdrawn.
retests = [dict(row, purpose={"retest": index + 1}, changed=["f1"])
           for index, row in enumerate(past) if row["state"] == "failed"]
withdrawn = [{"setup": setup, "state": "withdrawn"} for setup in planned]
with open("history.json", "w") as file:
    json.dump({"assignments": past + retests + withdrawn}, file)
assert len(run("plan").splitlines()) == 1 + 20 + 2

# Now nothing has changed, and the five years' outcomes only age. Each value has its own lifetime.
lifetimes = {(factor, value): rng.randrange(7, 2000) for factor in factors for value in values}
with open("factors.txt", "a") as file:
    for (factor, value), days in lifetimes.items():
        print(f"expire: {days} days for {factor}={value}", file=file)

today = datetime.date(2024, 3, 1)
newest = {}
for index, assignment in enumerate(past):
    date = today - datetime.timedelta(days=(len(past) - index) // 14)
    assignment.update(changed=[], date=str(date))
    if assignment["state"] == "passed":
        newest.update(dict.fromkeys(pairs_in(assignment["setup"]), date))
with open("history.json", "w") as file:
    json.dump({"assignments": past}, file)

ends = [date + datetime.timedelta(days=min(map(lifetimes.get, pair))) for pair, date in newest.items()]
ends = [end for end in ends if end > today]
status = run("status", "--date", str(today))
assert status.startswith(f"Covered {len(ends):,} of {total:,} pairs")
assert f"Next to expire: {ends.count(min(ends)):,} pairs on {min(ends)}." in status
assert len(run("missing", "--date", str(today)).splitlines()) == total - len(ends)
assert len(run("plan", "--date", str(today)).splitlines()) == 1 + 20 + 2
run("record", "--passed", f"{len(past) + 1}-{len(past) + 20}", "--date", str(today))
run("changed", "f1", "--date", str(today))
