#!/usr/bin/env python3
"""Has the built program load, reopen and list a register of 100,000 names, and then serve a rush of
applicants there and on an empty desk. An argument sets how many applicants there are."""
import json
import os
import resource
import subprocess
import sys

size = 100_000
count = int(sys.argv[1]) if len(sys.argv) > 1 else 2000

with open("rules.json", "w") as file:
    json.dump({"same_spellings": [["u", "oo", "ou"]], "ignored_words": ["al", "llc"]}, file)
with open("review", "w") as file:
    file.write("#!/bin/sh\necho approved\n")
os.chmod("review", 0o755)


def lines(messages):
    return "".join(json.dumps(message, separators=(",", ":")) + "\n" for message in messages)


def cpu_seconds():
    usage = resource.getrusage(resource.RUSAGE_CHILDREN)
    return usage.ru_utime + usage.ru_stime


def run(title, options, requests=""):
    """Returns the output and the CPU time, which depends less on a busy machine than the clock."""
    before = cpu_seconds()
    command = [os.environ["PROGRAM"], *options.split()]
    output = subprocess.run(command, input=requests.encode(), stdout=subprocess.PIPE, check=True).stdout
    seconds = cpu_seconds() - before
    print(f"{title}: {seconds:.1f} s")
    return output.decode(), seconds


def work(title, desk, requests=""):
    return run(title, f"--desk {desk} --rules rules.json --reviewer ./review --reviews 16", requests)


# Half of the names clash with each other.
names = [f"Al Noor Trading {n} LLC" if n % 2 else "Falcon LLC" for n in range(size)]
register = [{"type": "register", "id": f"L-{n}", "name": name} for n, name in enumerate(names)]
notices, loading = work("load", "full", lines(register))
assert notices == lines({**request, "type": "registered"} for request in register)

releases = ({"type": "release", "id": request["id"]} for request in register[2::2])
_, releasing = work("release", "full", lines(releases))
notices, reopening = work("reopen", "full")
assert notices == ""
listed, listing = run("list", "--desk full --list")
assert listed == lines(register[:1] + register[1::2])
assert max(loading, releasing, reopening, listing) < 20

rush = lines({"type": "apply", "id": str(n), "names": [f"Oasis {n}"]} for n in range(count))
notices, on_empty = work("rush on an empty desk", "empty", rush)
assert notices.count('"awarded"') == count
notices, on_full = work("rush on the register", "full", rush)
assert notices.count('"awarded"') == count
assert on_full - reopening < 2 * on_empty + 1
