#!/usr/bin/env python3
"""Gives the built program reviewers that leave other processes running when they exit."""
import json
import os
import subprocess
import tempfile

with open("rules.json", "w") as file:
    file.write("{}")


def command(reviewer, *options):
    desk = tempfile.mkdtemp(dir=".")
    return [os.environ["PROGRAM"], "--desk", desk, "--rules", "rules.json", "--reviewer", reviewer, *options]


def apply(id, *names):
    return json.dumps({"type": "apply", "id": id, "names": names}) + "\n"


def notices(command, requests):
    output = subprocess.run(command, input=requests, text=True, stdout=subprocess.PIPE, check=True).stdout
    return [json.loads(line) for line in output.splitlines()]


def check_logging_reviewer():
    with open("review", "w") as file:
        file.write("#!/bin/bash\nexec > >(tee -a review.log)\nread -r name; read -r id\necho approved\n")
    os.chmod("review", 0o755)
    told = notices(command("./review"), "".join(apply(str(n), f"Name {n}") for n in range(100)))
    assert sum(notice["type"] == "awarded" for notice in told) == 100
    with open("review.log") as log:
        assert log.read() == "approved\n" * 100


def waiting(id, name, obstacles=("review",), passed_over=()):
    return {"type": "waiting", "id": id, "name": name, "obstacles": [*obstacles], "passed_over": [*passed_over]}


def awarded(id, name, passed_over=()):
    return {"type": "awarded", "id": id, "name": name, "passed_over": [*passed_over]}


# The reviewer is sh, so each id is also its review.
def check_late_output():
    a, b = "(sleep 0.3; echo approved) &", "printf refused; (sleep 0.3; echo : needs consent) &"
    refusal = {"name": "Royal Falcon", "why": "refused", "reason": "needs consent"}
    assert notices(command("sh", "--reviews", "1"), apply(a, "Noor") + apply(b, "Royal Falcon")) == [
        waiting(a, "Noor"),
        waiting(b, "Royal Falcon"),
        awarded(a, "Noor"),
        {"type": "unsuccessful", "id": b, "passed_over": [refusal]},
    ]


def check_endless_leftover():
    a, b = "sleep 30 & echo approved", "echo approved #2"
    taken = [{"name": "Noor", "why": "taken"}]
    assert notices(command("sh", "--reviews", "1"), apply(a, "Noor") + apply(b, "Noor", "Oasis")) == [
        waiting(a, "Noor"),
        waiting(b, "Noor", ["review", "earlier_choice"]),
        awarded(a, "Noor"),
        waiting(b, "Oasis", passed_over=taken),
        awarded(b, "Oasis", taken),
    ]


check_logging_reviewer()
check_late_output()
check_endless_leftover()
