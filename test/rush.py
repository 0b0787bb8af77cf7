#!/usr/bin/env python3
"""Sends the built program a rush of contested applications, kills it partway, and compares what it
decides with serving one applicant at a time. An argument sets how many applications there are."""
import json
import random
import sys

from harness import NOOR_RULES, Desk, apply, as_file, encode

count = int(sys.argv[1]) if len(sys.argv) > 1 else 1000
rng = random.Random(1)
desk = Desk(NOOR_RULES, "read -r name\ncase $name in *LLC) echo refused ;; *) echo approved ;; esac")

requests, taken, expected = [], set(), {}
for position in range(count):
    numbers = rng.sample(range(count + 3), 3)
    names = [rng.choice(["Noor %d", "Nour %d", "NUR-%d", "Noor %d LLC"]) % n for n in numbers]
    requests.append(apply(str(position), *names))
    expected[str(position)] = None
    for number, name in zip(numbers, names):
        if number not in taken and not name.endswith("LLC"):
            taken.add(number)
            expected[str(position)] = name
            break

decided = {}


def run(kill_after=None):
    worker = desk.start("--reviews", "16", stdin=as_file(encode(requests)))
    for line in worker.stdout:
        if not line.endswith(b"\n"):
            break  # The kill cut it short.
        notice = json.loads(line)
        if notice["type"] != "waiting":
            assert notice.get("name") == expected[notice["id"]], notice
            decided[notice["id"]] = notice.get("name")
        if len(decided) == kill_after:
            worker.kill()
    return worker.wait()


assert run(kill_after=count // 4) == -9
assert run() == 0
assert decided == expected
