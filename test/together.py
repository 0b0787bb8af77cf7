#!/usr/bin/env python3
"""Checks which requests the built program takes as arriving together, from real files and pipes."""
import os
import random
import subprocess
import tempfile
import threading

from harness import Desk, add_name, apply, as_file, decode, encode, register, status, withdraw_name


def swap(id, old, new):
    return [apply(id, old), withdraw_name(id, old), add_name(id, new)]


def as_writable_file(contents):
    file = tempfile.TemporaryFile(dir=".")
    file.write(contents)
    file.seek(0)
    return file


def as_partly_read_file(contents):
    file = as_file(b"heading\n" + contents)
    os.lseek(file.fileno(), len(b"heading\n"), os.SEEK_SET)
    return file


def as_closed_pipe(contents):
    reader, writer = os.pipe()
    with open(writer, "wb") as file:
        file.write(contents)
    return open(reader, "rb")


def outcomes(desk, input):
    """Returns each id's last notice, as its type and its name. Nothing may be rejected."""
    notices = decode(desk.run(input))
    rejected = [notice for notice in notices if notice["type"] == "rejected"]
    assert not rejected, rejected[:3]
    return {notice["id"]: (notice["type"], notice.get("name")) for notice in notices}


def check_many_swaps():
    requests = [request for n in range(5000) for request in swap(f"a{n}", f"Old {n}", f"New {n}")]
    found = outcomes(Desk(), as_file(encode(requests)))
    assert found == {f"a{n}": ("awarded", f"New {n}") for n in range(5000)}


def check_long_register():
    companies = [register(f"L-{n}", f"Company {n}") for n in range(100_000)]
    found = outcomes(Desk(), as_file(encode([apply("a", "Company 99999"), *companies])))
    assert found["a"] == ("unsuccessful", None)
    assert found["L-99999"] == ("registered", "Company 99999")


def check_drawn_input(rng, give, size):
    """Every story comes out differently if anyone is decided before its last request."""
    desk = Desk()
    desk.run(as_file(encode([apply("early", "Early")])), reviewer="./missing", exit_code=2, stderr=subprocess.PIPE)

    stories = [[register("L", "Early")]]
    expected = {"early": ("unsuccessful", None), "L": ("registered", "Early")}
    for n in range(5):
        stories += [swap(f"a{n}", f"Old {n}", f"New {n}")]
        stories += [[apply(f"b{n}", f"Company {n}"), register(f"L-{n}", f"Company {n}")]]
        expected[f"a{n}"] = ("awarded", f"New {n}")
        expected[f"b{n}"] = ("unsuccessful", None)
        expected[f"L-{n}"] = ("registered", f"Company {n}")

    requests = []
    while any(stories):
        requests.append(rng.choice([story for story in stories if story]).pop(0))

    # Blank lines bring it to just that size.
    lines = encode(requests, rng.choice(["", "", "\n", "\r\n"])).splitlines(keepends=True)
    room = size - sum(map(len, lines))
    cuts = [0, *sorted(rng.randrange(room) for _ in lines[1:]), room]
    contents = b"".join(b"\n" * (end - start) + line for start, end, line in zip(cuts, cuts[1:], lines))
    assert outcomes(desk, give(contents)) == expected, (give.__name__, size)


def check_notices_come(first, repeated):
    """The sender never closes the pipe, and goes on writing `repeated` until the award has come."""
    worker = Desk().start(bufsize=0)
    is_over = threading.Event()

    def send():
        worker.stdin.write(encode([apply("a", "Noor")]) + first)
        while repeated and not is_over.is_set():
            worker.stdin.write(repeated)

    sender, timer = threading.Thread(target=send), threading.Timer(30, worker.kill)
    sender.start()
    timer.start()
    is_awarded = any(b'"awarded"' in line for line in worker.stdout)
    is_over.set()
    timer.cancel()
    threading.Thread(target=worker.stdout.read).start()
    sender.join()
    worker.stdin.close()
    assert is_awarded and worker.wait() == 0, (first, repeated[:40])


check_many_swaps()
check_long_register()

rng = random.Random(1)
for _ in range(3):
    for give in [as_file, as_writable_file, as_partly_read_file]:
        for size in [3000, 65_536, 65_537, 131_072, rng.randrange(200_000, 3_000_000)]:
            check_drawn_input(rng, give, size)
    for size in [3000, rng.randrange(3000, 65_535), 65_535, 65_536]:
        check_drawn_input(rng, as_closed_pipe, size)

check_notices_come(b'{"type":"withdraw",', b"")
check_notices_come(b"", encode([status("a")] * 5000))
check_notices_come(b"", b" " * 200_000)
