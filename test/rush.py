#!/usr/bin/env python3
"""Sends the built program a rush of contested applications, kills it partway, and compares what it
decides with serving one applicant at a time. An argument sets how many applications there are."""
import json
import os
import random
import subprocess
import sys

count = int(sys.argv[1]) if len(sys.argv) > 1 else 1000
rng = random.Random(1)

with open("rules.json", "w") as file:
    json.dump({"same_spellings": [["u", "oo", "ou"]], "ignored_words": ["llc"]}, file)
with open("review", "w") as file:
    file.write('#!/bin/sh\nread -r name\ncase $name in *LLC) echo refused ;; *) echo approved ;; esac\n')
os.chmod("review", 0o755)

taken, expected = set(), {}
with open("requests", "w") as file:
    for position in range(count):
        numbers = rng.sample(range(count + 3), 3)
        names = [rng.choice(["Noor %d", "Nour %d", "NUR-%d", "Noor %d LLC"]) % n for n in numbers]
        print(json.dumps({"type": "apply", "id": str(position), "names": names}), file=file)
        expected[str(position)] = None
        for number, name in zip(numbers, names):
            if number not in taken and not name.endswith("LLC"):
                taken.add(number)
                expected[str(position)] = name
                break

decided = {}


def run(kill_after=None):
    options = "--desk desk --rules rules.json --reviewer ./review --reviews 16".split()
    with open("requests") as requests:
        worker = subprocess.Popen([os.environ["PROGRAM"], *options], stdin=requests, stdout=subprocess.PIPE)
    for line in worker.stdout:
        if not line.endswith(b"\n"):
            break  # The kill cut it short.
        notice = json.loads(line)
        if notice["type"] != "waiting":
            assert notice.get("name") == expected[notice["id"]], notice
            decided[notice["id"]] = notice.get("name")
        if len(decided) == kill_after:
            worker.kill()
    return worker.wait()


assert run(kill_after=count // 4) == -9
assert run() == 0
assert decided == expected
