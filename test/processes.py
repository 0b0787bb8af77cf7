#!/usr/bin/env python3
"""Tries the built program with real reviewers, pipes and signals. Each check has its own desk."""
import json
import os
import subprocess
import threading

from harness import (
    NOOR_RULES, Desk, add_name, apply, as_file, awarded, decode, encode, register, send, wait_until,
    waiting, withdraw, withdraw_name,
)

# Reviews for "slow" last until the file go exists, and those for "hung" never end.
REVIEW = """
read -r name
read -r id
case $id in
  slow) until [ -e go ]; do sleep 0.05; done ;;
  hung) sleep 60 & echo $! > hung.new; mv hung.new hung.pid; wait ;;
esac
case $name in
  *Royal*) echo "refused: needs consent" ;;
  *) echo approved ;;
esac
"""


def wait_for_notices(worker, *notices):
    """They may come in any order, and among others, within 20 seconds."""
    awaited, timer = [*notices], threading.Timer(20, worker.kill)
    timer.start()
    while awaited:
        line = worker.stdout.readline()
        assert line, awaited
        awaited = [notice for notice in awaited if notice != json.loads(line)]
    timer.cancel()


def taken(name):
    return {"name": name, "why": "taken"}


def refused(name):
    return {"name": name, "why": "refused", "reason": "needs consent"}


def wait_for_hung_process(desk):
    wait_until((desk.folder / "hung.pid").exists)
    return int((desk.folder / "hung.pid").read_text())


def is_gone(pid):
    try:
        os.kill(pid, 0)
    except ProcessLookupError:
        return True
    return False


def check_fails(desk, exit_code, message, **settings):
    worker = desk.start(stderr=subprocess.PIPE, **settings)
    errors = worker.communicate()[1].decode()
    assert worker.returncode == exit_code and message in errors, (worker.args, worker.returncode, errors)


def check_quick_applicant_waits_for_slow_rival():
    """The requests come through a named pipe, which stays open."""
    desk = Desk(NOOR_RULES, REVIEW)
    os.mkfifo(desk.folder / "requests")
    reader = os.open(desk.folder / "requests", os.O_RDONLY | os.O_NONBLOCK)
    os.set_blocking(reader, True)
    with open(desk.folder / "requests", "wb", buffering=0) as requests:
        worker = desk.start(stdin=reader)
        requests.write(encode([apply("slow", "Royal Falcon", "Noor")]))
        requests.write(encode([apply("quick", "Nour LLC", "واحة")]))
        wait_for_notices(worker, waiting("quick", "Nour LLC", ["earlier_fallback"]))
        (desk.folder / "go").touch()
        wait_for_notices(worker, awarded("slow", "Noor", [refused("Royal Falcon")]))
        wait_for_notices(worker, awarded("quick", "واحة", [taken("Nour LLC")]))


def check_withdrawal_stops_what_review_started():
    desk = Desk(NOOR_RULES, REVIEW)
    worker = desk.start()
    send(worker, apply("hung", "Pearl"))
    pid = wait_for_hung_process(desk)
    send(worker, withdraw("hung"))
    wait_until(lambda: is_gone(pid))

    send(worker, apply("next", "Pearl"))
    wait_for_notices(worker, awarded("next", "Pearl"))


def check_desk_in_use_opens_for_nobody_else():
    desk = Desk()
    worker = desk.start()
    send(worker, apply("a", "Noor"))
    wait_for_notices(worker, awarded("a", "Noor"))
    desk.run(b"", exit_code=1)
    assert desk.list(exit_code=1) == b""


def check_kill_stops_reviews_and_loses_nothing():
    desk = Desk(NOOR_RULES, REVIEW)
    worker = desk.start()
    send(worker, apply("a", "Noor"), apply("b", "واحة"))
    send(worker, apply("c", "Noor LLC", "Royal Dune", "Dune"))
    passed_over = [taken("Noor LLC"), refused("Royal Dune")]
    wait_for_notices(worker, awarded("b", "واحة"), awarded("c", "Dune", passed_over))

    send(worker, apply("hung", "Dune LLC", "Pearl"))
    pid = wait_for_hung_process(desk)
    worker.kill()
    worker.wait()
    wait_until(lambda: is_gone(pid))

    # The list has the awards, and says that someone still waits.
    listed = desk.list("--rules", "missing", "--reviewer", "./missing", exit_code=3)
    assert listed == encode([register("a", "Noor"), register("b", "واحة"), register("c", "Dune")])

    desk.set_review("echo approved")
    assert awarded("hung", "Pearl", [taken("Dune LLC")]) in decode(desk.run(open(os.devnull)))


def check_reviewer_that_can_never_start():
    """However its path is wrong, it isn't taken for one that's slow."""
    desk = Desk()
    (desk.folder / "loop").symlink_to("loop")
    for reviewer in ["missing", "rules.json", "desk", "review/", "review/run", "loop", "0" * 300]:
        input = as_file(encode([apply("a", "Creek")]))
        check_fails(desk, 2, "the reviewer won't start", reviewer=f"./{reviewer}", stdin=input)


def check_added_names_outlast_a_run_with_no_reviews():
    desk = Desk(NOOR_RULES)
    a, b = "echo approved #1", "echo approved #2"
    requests = [
        apply(a, "Pearl"),
        apply(b, "Noor"),
        add_name(a, "Nour LLC"),
        withdraw_name(a, "Pearl"),
        add_name(b, "Oasis"),
    ]
    withdrawn = [{"name": "Pearl", "why": "withdrawn"}]
    standings = [
        waiting(a, "Nour LLC", passed_over=withdrawn),
        waiting(b, "Noor", ["review", "earlier_choice"]),
    ]
    assert desk.run(as_file(encode(requests)), reviewer="./missing", exit_code=2) == encode(standings)
    assert desk.run(open(os.devnull), "--reviews", "1", reviewer="sh") == encode([
        *standings,
        awarded(a, "Nour LLC", withdrawn),
        waiting(b, "Oasis", passed_over=[taken("Noor")]),
        awarded(b, "Oasis", [taken("Noor")]),
    ])


def check_unreadable_input_has_not_ended():
    check_fails(Desk(), 1, "the input can't be read", stdin=os.open(".", os.O_RDONLY))


check_quick_applicant_waits_for_slow_rival()
check_withdrawal_stops_what_review_started()
check_desk_in_use_opens_for_nobody_else()
check_kill_stops_reviews_and_loses_nothing()
check_reviewer_that_can_never_start()
check_added_names_outlast_a_run_with_no_reviews()
check_unreadable_input_has_not_ended()
