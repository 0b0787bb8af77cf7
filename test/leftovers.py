#!/usr/bin/env python3
"""Gives the built program reviewers that leave other processes running when they exit."""
import json
import os
import random
import signal
import subprocess
import tempfile
import time

with open("rules.json", "w") as file:
    file.write("{}")


def command(reviewer, *options):
    desk = tempfile.mkdtemp(dir=".")
    return [os.environ["PROGRAM"], "--desk", desk, "--rules", "rules.json", "--reviewer", reviewer, *options]


def apply(id, *names):
    return json.dumps({"type": "apply", "id": id, "names": names}) + "\n"


def notices(command, requests):
    output = subprocess.run(command, input=requests, text=True, stdout=subprocess.PIPE, check=True).stdout
    return [json.loads(line) for line in output.splitlines()]


def check_logging_reviewer():
    with open("review", "w") as file:
        file.write("#!/bin/bash\nexec > >(tee -a review.log)\nread -r name; read -r id\necho approved\n")
    os.chmod("review", 0o755)
    told = notices(command("./review"), "".join(apply(str(n), f"Name {n}") for n in range(100)))
    assert sum(notice["type"] == "awarded" for notice in told) == 100
    with open("review.log") as log:
        assert log.read() == "approved\n" * 100


def waiting(id, name, obstacles=("review",), passed_over=()):
    return {"type": "waiting", "id": id, "name": name, "obstacles": [*obstacles], "passed_over": [*passed_over]}


def awarded(id, name, passed_over=()):
    return {"type": "awarded", "id": id, "name": name, "passed_over": [*passed_over]}


# The reviewer is sh, so each id is also its review.
def check_late_output():
    a, b = "(sleep 0.3; echo approved) &", "printf refused; (sleep 0.3; echo : needs consent) &"
    refusal = {"name": "Royal Falcon", "why": "refused", "reason": "needs consent"}
    assert notices(command("sh", "--reviews", "1"), apply(a, "Noor") + apply(b, "Royal Falcon")) == [
        waiting(a, "Noor"),
        waiting(b, "Royal Falcon"),
        awarded(a, "Noor"),
        {"type": "unsuccessful", "id": b, "passed_over": [refusal]},
    ]


def check_leftover_gets_its_time():
    """The first try runs out of time. The retry's verdict comes 1.5 s after the reviewer's exit."""
    id = "test -e once || { touch once; sleep 30; }; (sleep 1.5; echo approved) &"
    assert notices(command("sh", "--reviews", "1", "--timeout", "2s"), apply(id, "Noor")) == [
        waiting(id, "Noor"),
        waiting(id, "Noor", ["review_delayed"]),
        awarded(id, "Noor"),
    ]


def check_endless_leftover():
    a, b = "sleep 30 & echo approved", "echo approved #2"
    taken = [{"name": "Noor", "why": "taken"}]
    assert notices(command("sh", "--reviews", "1"), apply(a, "Noor") + apply(b, "Noor", "Oasis")) == [
        waiting(a, "Noor"),
        waiting(b, "Noor", ["review", "earlier_choice"]),
        awarded(a, "Noor"),
        waiting(b, "Oasis", passed_over=taken),
        awarded(b, "Oasis", taken),
    ]


def start(*options):
    pipes = {"stdin": subprocess.PIPE, "stdout": subprocess.PIPE, "stderr": subprocess.PIPE}
    return subprocess.Popen(command("bash", *options), text=True, **pipes)


def send(worker, requests):
    worker.stdin.write(requests)
    worker.stdin.flush()


def wait_for_file(path):
    give_up_at = time.monotonic() + 20
    while not os.path.exists(path):
        assert time.monotonic() < give_up_at
        time.sleep(0.01)


def check_nothing_is_left(worker):
    """All that a reviewer starts has the worker's standard error, so that ends once they're gone."""
    worker.communicate(timeout=20)


def draw_review(rng):
    """Returns a review, and the first thing that its applicant should hear of it."""
    verdict, outcome = rng.choice([("approved", "awarded"), ("refused", "unsuccessful")])
    delay = rng.choice([0, 0.1, 0.3, 0.3, 3.5])
    printer = rng.choice([
        f"(sleep {delay}; echo {verdict}) &",
        f"(trap '' TERM; sleep {delay}; echo {verdict}; sleep 60) &",
        f"setsid sh -c 'sleep {delay}; echo {verdict}' &",
        f"exec > >(sleep {delay}; cat); echo {verdict};",
    ])
    leftover = rng.choice([
        "",
        "sleep 60 &",
        "sleep 60 > /dev/null &",
        "setsid sleep 60 &",
        "(trap 'echo goodbye' TERM; sleep 60 & wait) &",
    ])
    code = rng.choice([0, 0, 0, 1])
    return f"{printer} {leftover} exit {code}", outcome if delay < 2 and code == 0 else "review_delayed"


def check_first_outcomes(reviews, timeout):
    expected = {f"{review} #{n}": outcome for n, (review, outcome) in enumerate(reviews)}
    worker = start("--reviews", str(len(reviews)), "--timeout", timeout)
    send(worker, "".join(apply(id, f"Name {n}") for n, id in enumerate(expected)))
    while expected:
        notice = json.loads(worker.stdout.readline())
        outcome = notice["obstacles"][0] if notice["type"] == "waiting" else notice["type"]
        if outcome != "review" and notice["id"] in expected:
            assert outcome == expected.pop(notice["id"]), (timeout, notice)
    worker.terminate()
    check_nothing_is_left(worker)


def check_reviewers_that_run_out_of_time():
    """They give no verdict whatever they print and however they exit, and get time to clean up."""
    reviews = [
        "echo approved; sleep 60",
        "trap 'echo approved; exit 0' TERM; sleep 60 & wait",
        "trap 'sleep 0.1; touch cleaned; exit 0' TERM; echo approved; sleep 60 & wait",
    ]
    check_first_outcomes([(review, "review_delayed") for review in reviews], "1.9s")
    assert os.path.exists("cleaned")


def check_leftovers_are_stopped_early(stop):
    """`stop` comes when the reviewer has exited, and what it started still has time left."""
    folder = tempfile.mkdtemp(dir=".")
    id = f"cd {folder}; (sleep 0.1; touch started; sleep 1.5; touch late) & echo approved"
    worker = start()
    send(worker, apply(id, "Noor"))
    wait_for_file(f"{folder}/started")
    stop(worker, id)
    check_nothing_is_left(worker)
    assert os.listdir(folder) == ["started"]


def check_output_held_by_another_process():
    worker = start()
    review = "echo $$ > new; mv new pid; until [ -e held ]; do sleep 0.01; done; echo approved"
    send(worker, apply(review, "Noor"))
    wait_for_file("pid")
    began = time.monotonic()
    with open("pid") as pid, open(f"/proc/{int(pid.read())}/fd/1", "w"), open("held", "w"):
        assert '"awarded"' in worker.communicate(timeout=20)[0]
    assert time.monotonic() - began > 1.9


def check_no_wait_without_leftovers():
    began = time.monotonic()
    notices(command("sh", "--reviews", "1"), "".join(apply(f"echo approved #{n}", f"Name {n}") for n in range(30)))
    assert time.monotonic() - began < 20


check_logging_reviewer()
check_late_output()
check_leftover_gets_its_time()
check_endless_leftover()

# The shorter time limit comes before the 2 seconds are up.
rng = random.Random(1)
for timeout in ["10m", "1.9s"] * 2:
    check_first_outcomes([draw_review(rng) for _ in range(16)], timeout)

check_reviewers_that_run_out_of_time()
check_leftovers_are_stopped_early(lambda worker, id: send(worker, json.dumps({"type": "withdraw", "id": id}) + "\n"))
check_leftovers_are_stopped_early(lambda worker, _: worker.send_signal(signal.SIGTERM))
check_leftovers_are_stopped_early(lambda worker, _: worker.send_signal(signal.SIGKILL))
check_output_held_by_another_process()
check_no_wait_without_leftovers()
