#!/usr/bin/env python3
"""Has a crowd of waiting applicants add names at a desk with a register of 100,000, kills the built
program, and checks what the next run decides. An argument sets how many applicants there are."""
import json
import os
import subprocess
import sys
import time

size = 100_000
count = int(sys.argv[1]) if len(sys.argv) > 1 else 1000

with open("rules.json", "w") as file:
    file.write("{}")


def start(review, requests):
    with open("review", "w") as file:
        file.write(f"#!/bin/sh\n{review}\n")
    os.chmod("review", 0o755)
    with open("requests", "w") as file:
        file.writelines(json.dumps(request) + "\n" for request in requests)
    options = "--desk desk --rules rules.json --reviewer ./review --reviews 16".split()
    with open("requests") as file:
        return subprocess.Popen([os.environ["PROGRAM"], *options], stdin=file, stdout=subprocess.PIPE)


# Each applicant adds a registered name, a released one, and then a free one that two of them want.
requests = [{"type": "register", "id": f"L-{n}", "name": f"Noor {n}"} for n in range(size)]
requests += [{"type": "apply", "id": str(n), "names": [f"Royal {n}"]} for n in range(count)]
requests += [{"type": "release", "id": f"L-{n}"} for n in range(1, size, 2)]
expected = {}
for n in reversed(range(count)):
    names = [f"Noor {2 * n % size}", f"Noor {2 * n % size + 1}", f"Oasis {n // 2}"]
    requests += [{"type": "add_name", "id": str(n), "name": name} for name in names]
    lost = [f"Royal {n}", *names]
    expected[str(n)] = (None, lost) if n % 2 else (names[-1], lost[:-1])

# No review ends in the first run. It's killed once it has answered a last request, which is wrong.
began = time.monotonic()
worker = start("exec sleep 60", requests + [{"type": "status", "id": "nobody"}])
rejection = next(line for line in worker.stdout if b'"rejected"' in line)
worker.kill()
worker.wait()
assert json.loads(rejection)["id"] == "nobody", rejection
print(f"added: {time.monotonic() - began:.1f} s")

began = time.monotonic()
worker = start("read -r name\ncase $name in Royal*) echo refused ;; *) echo approved ;; esac", [])
decided = {
    notice["id"]: (notice.get("name"), [loss["name"] for loss in notice["passed_over"]])
    for notice in map(json.loads, worker.stdout)
    if notice["type"] in ("awarded", "unsuccessful")
}
assert worker.wait() == 0
assert decided == expected
print(f"decided: {time.monotonic() - began:.1f} s")
