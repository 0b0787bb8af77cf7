#!/usr/bin/env python3
"""Has the built program load, reopen and list a register of 100,000 names, and then serve a rush of
applicants there and on an empty desk. An argument sets how many applicants there are."""
import resource
import sys

from harness import NOOR_RULES, Desk, apply, encode, register, release

size = 100_000
count = int(sys.argv[1]) if len(sys.argv) > 1 else 2000


def cpu_seconds():
    usage = resource.getrusage(resource.RUSAGE_CHILDREN)
    return usage.ru_utime + usage.ru_stime


def timed(title, run):
    """Returns the output and the CPU time, which depends less on a busy machine than the clock."""
    before = cpu_seconds()
    output = run()
    seconds = cpu_seconds() - before
    print(f"{title}: {seconds:.1f} s")
    return output, seconds


def work(title, desk, requests=()):
    return timed(title, lambda: desk.run(encode(requests), "--reviews", "16"))


full, empty = Desk(NOOR_RULES), Desk(NOOR_RULES)

# Half of the names clash with each other.
names = [f"Al Noor Trading {n} LLC" if n % 2 else "Falcon LLC" for n in range(size)]
companies = [register(f"L-{n}", name) for n, name in enumerate(names)]
notices, loading = work("load", full, companies)
assert notices == encode({**company, "type": "registered"} for company in companies)

_, releasing = work("release", full, [release(company["id"]) for company in companies[2::2]])
notices, reopening = work("reopen", full)
assert notices == b""
listed, listing = timed("list", full.list)
assert listed == encode(companies[:1] + companies[1::2])
assert max(loading, releasing, reopening, listing) < 20

rush = [apply(str(n), f"Oasis {n}") for n in range(count)]
notices, on_empty = work("rush on an empty desk", empty, rush)
assert notices.count(b'"awarded"') == count
notices, on_full = work("rush on the register", full, rush)
assert notices.count(b'"awarded"') == count
assert on_full - reopening < 2 * on_empty + 1
