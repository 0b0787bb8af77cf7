#!/usr/bin/env python3
"""Has a crowd of waiting applicants add names at a desk with a register of 100,000, kills the built
program, and checks what the next run decides. An argument sets how many applicants there are."""
import json
import sys
import time

from harness import Desk, add_name, apply, as_file, decode, encode, register, release, status

size = 100_000
count = int(sys.argv[1]) if len(sys.argv) > 1 else 1000

# Each applicant adds a registered name, a released one, and then a free one that two of them want.
requests = [register(f"L-{n}", f"Noor {n}") for n in range(size)]
requests += [apply(str(n), f"Royal {n}") for n in range(count)]
requests += [release(f"L-{n}") for n in range(1, size, 2)]
expected = {}
for n in reversed(range(count)):
    names = [f"Noor {2 * n % size}", f"Noor {2 * n % size + 1}", f"Oasis {n // 2}"]
    requests += [add_name(str(n), name) for name in names]
    lost = [f"Royal {n}", *names]
    expected[str(n)] = (None, lost) if n % 2 else (names[-1], lost[:-1])

# No review ends in the first run. It's killed once it has answered a last request, which is wrong.
began = time.monotonic()
desk = Desk(review="exec sleep 60")
worker = desk.start("--reviews", "16", stdin=as_file(encode(requests + [status("nobody")])))
rejection = next(line for line in worker.stdout if b'"rejected"' in line)
worker.kill()
worker.wait()
assert json.loads(rejection)["id"] == "nobody", rejection
print(f"added: {time.monotonic() - began:.1f} s")

began = time.monotonic()
desk.set_review("read -r name\ncase $name in Royal*) echo refused ;; *) echo approved ;; esac")
decided = {
    notice["id"]: (notice.get("name"), [loss["name"] for loss in notice["passed_over"]])
    for notice in decode(desk.run(as_file(b""), "--reviews", "16"))
    if notice["type"] in ("awarded", "unsuccessful")
}
assert decided == expected
print(f"decided: {time.monotonic() - began:.1f} s")
