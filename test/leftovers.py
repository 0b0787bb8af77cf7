#!/usr/bin/env python3
"""Gives the built program reviewers that leave other processes running when they exit."""
import json
import random
import signal
import subprocess
import time

from harness import Desk, apply, awarded, decode, encode, send, wait_until, waiting, withdraw


# With a shell as the reviewer, each id is also its review.
def review_in_turn(requests, *options):
    return decode(Desk().run(encode(requests), "--reviews", "1", *options, reviewer="sh"))


def start_with_bash(desk, *options):
    return desk.start(*options, reviewer="bash", stderr=subprocess.PIPE)


def check_logging_reviewer():
    review = "exec > >(tee -a review.log)\nread -r name; read -r id\necho approved"
    desk = Desk(review=review, shell="/bin/bash")
    told = decode(desk.run(encode(apply(str(n), f"Name {n}") for n in range(100))))
    assert sum(notice["type"] == "awarded" for notice in told) == 100
    assert (desk.folder / "review.log").read_text() == "approved\n" * 100


def check_late_output():
    a, b = "(sleep 0.3; echo approved) &", "printf refused; (sleep 0.3; echo : needs consent) &"
    refusal = {"name": "Royal Falcon", "why": "refused", "reason": "needs consent"}
    assert review_in_turn([apply(a, "Noor"), apply(b, "Royal Falcon")]) == [
        waiting(a, "Noor"),
        waiting(b, "Royal Falcon"),
        awarded(a, "Noor"),
        {"type": "unsuccessful", "id": b, "passed_over": [refusal]},
    ]


def check_leftover_gets_its_time():
    """The first try runs out of time. The retry's verdict comes 1.5 s after the reviewer's exit."""
    id = "test -e once || { touch once; sleep 30; }; (sleep 1.5; echo approved) &"
    assert review_in_turn([apply(id, "Noor")], "--timeout", "2s") == [
        waiting(id, "Noor"),
        waiting(id, "Noor", ["review_delayed"]),
        awarded(id, "Noor"),
    ]


def check_endless_leftover():
    a, b = "sleep 30 & echo approved", "echo approved #2"
    taken = [{"name": "Noor", "why": "taken"}]
    assert review_in_turn([apply(a, "Noor"), apply(b, "Noor", "Oasis")]) == [
        waiting(a, "Noor"),
        waiting(b, "Noor", ["review", "earlier_choice"]),
        awarded(a, "Noor"),
        waiting(b, "Oasis", passed_over=taken),
        awarded(b, "Oasis", taken),
    ]


def check_nothing_is_left(worker):
    """All that a reviewer starts has the worker's standard error, so that ends once they're gone."""
    worker.communicate(timeout=20)


def draw_review(rng):
    """Returns a review, and the first thing that its applicant should hear of it."""
    verdict, outcome = rng.choice([("approved", "awarded"), ("refused", "unsuccessful")])
    delay = rng.choice([0, 0.1, 0.3, 0.3, 3.5])
    printer = rng.choice([
        f"(sleep {delay}; echo {verdict}) &",
        f"(trap '' TERM; sleep {delay}; echo {verdict}; sleep 60) &",
        f"setsid sh -c 'sleep {delay}; echo {verdict}' &",
        f"exec > >(sleep {delay}; cat); echo {verdict};",
    ])
    leftover = rng.choice([
        "",
        "sleep 60 &",
        "sleep 60 > /dev/null &",
        "setsid sleep 60 &",
        "(trap 'echo goodbye' TERM; sleep 60 & wait) &",
    ])
    code = rng.choice([0, 0, 0, 1])
    return f"{printer} {leftover} exit {code}", outcome if delay < 2 and code == 0 else "review_delayed"


def check_first_outcomes(desk, reviews, timeout):
    expected = {f"{review} #{n}": outcome for n, (review, outcome) in enumerate(reviews)}
    worker = start_with_bash(desk, "--reviews", str(len(reviews)), "--timeout", timeout)
    send(worker, *(apply(id, f"Name {n}") for n, id in enumerate(expected)))
    while expected:
        notice = json.loads(worker.stdout.readline())
        outcome = notice["obstacles"][0] if notice["type"] == "waiting" else notice["type"]
        if outcome != "review" and notice["id"] in expected:
            assert outcome == expected.pop(notice["id"]), (timeout, notice)
    worker.terminate()
    check_nothing_is_left(worker)


def check_reviewers_that_run_out_of_time():
    """They give no verdict whatever they print and however they exit, and get time to clean up."""
    reviews = [
        "echo approved; sleep 60",
        "trap 'echo approved; exit 0' TERM; sleep 60 & wait",
        "trap 'sleep 0.1; touch cleaned; exit 0' TERM; echo approved; sleep 60 & wait",
    ]
    desk = Desk()
    check_first_outcomes(desk, [(review, "review_delayed") for review in reviews], "1.9s")
    assert (desk.folder / "cleaned").exists()


def check_leftovers_are_stopped_early(stop):
    """`stop` comes when the reviewer has exited, and what it started still has time left."""
    desk = Desk()
    id = "(sleep 0.1; touch started; sleep 1.5; touch late) & echo approved"
    worker = start_with_bash(desk)
    send(worker, apply(id, "Noor"))
    wait_until((desk.folder / "started").exists)
    stop(worker, id)
    check_nothing_is_left(worker)
    assert not (desk.folder / "late").exists()


def check_output_held_by_another_process():
    """The worker gives it 2 seconds, and then goes on without it."""
    desk = Desk()
    review = "echo $$ > new; mv new pid; until [ -e held ]; do sleep 0.01; done; echo approved"
    worker = start_with_bash(desk)
    send(worker, apply(review, "Noor"))
    wait_until((desk.folder / "pid").exists)
    pid = int((desk.folder / "pid").read_text())
    began = time.monotonic()
    with open(f"/proc/{pid}/fd/1", "w"):
        (desk.folder / "held").touch()
        assert b'"awarded"' in worker.communicate(timeout=20)[0]
    assert time.monotonic() - began > 1.9


def check_no_wait_without_leftovers():
    began = time.monotonic()
    review_in_turn([apply(f"echo approved #{n}", f"Name {n}") for n in range(30)])
    assert time.monotonic() - began < 20


check_logging_reviewer()
check_late_output()
check_leftover_gets_its_time()
check_endless_leftover()

# The shorter time limit comes before the 2 seconds are up.
rng = random.Random(1)
for timeout in ["10m", "1.9s"] * 2:
    check_first_outcomes(Desk(), [draw_review(rng) for _ in range(16)], timeout)

check_reviewers_that_run_out_of_time()
check_leftovers_are_stopped_early(lambda worker, id: send(worker, withdraw(id)))
check_leftovers_are_stopped_early(lambda worker, _: worker.send_signal(signal.SIGTERM))
check_leftovers_are_stopped_early(lambda worker, _: worker.send_signal(signal.SIGKILL))
check_output_held_by_another_process()
check_no_wait_without_leftovers()
