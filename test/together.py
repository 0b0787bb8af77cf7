#!/usr/bin/env python3
"""Checks which requests the built program takes as arriving together, from real files and pipes."""
import json
import os
import subprocess
import tempfile

with open("rules.json", "w") as file:
    file.write("{}")
with open("review", "w") as file:
    file.write("#!/bin/sh\necho approved\n")
os.chmod("review", 0o755)


def command(desk, reviewer="./review"):
    return [os.environ["PROGRAM"], "--desk", desk, "--rules", "rules.json", "--reviewer", reviewer]


def new_desk():
    return tempfile.mkdtemp(dir=".")


def apply(id, name):
    return {"type": "apply", "id": id, "names": [name]}


def register(id, name):
    return {"type": "register", "id": id, "name": name}


def swap(id, old, new):
    return [
        apply(id, old),
        {"type": "withdraw_name", "id": id, "name": old},
        {"type": "add_name", "id": id, "name": new},
    ]


def encode(requests, ending="\n"):
    return ("\n".join(map(json.dumps, requests)) + ending).encode()


def as_file(contents):
    with open("requests", "wb") as file:
        file.write(contents)
    return open("requests", "rb")


def outcomes(desk, input):
    """Returns each id's last notice, as its type and its name. Nothing may be rejected."""
    with input:
        output = subprocess.run(command(desk), stdin=input, stdout=subprocess.PIPE, check=True).stdout
    notices = [json.loads(line) for line in output.splitlines()]
    rejected = [notice for notice in notices if notice["type"] == "rejected"]
    assert not rejected, rejected[:3]
    return {notice["id"]: (notice["type"], notice.get("name")) for notice in notices}


def check_many_swaps():
    requests = [request for n in range(5000) for request in swap(f"a{n}", f"Old {n}", f"New {n}")]
    found = outcomes(new_desk(), as_file(encode(requests)))
    assert found == {f"a{n}": ("awarded", f"New {n}") for n in range(5000)}


def check_long_register():
    companies = [register(f"L-{n}", f"Company {n}") for n in range(100_000)]
    found = outcomes(new_desk(), as_file(encode([apply("a", "Company 99999"), *companies])))
    assert found["a"] == ("unsuccessful", None)
    assert found["L-99999"] == ("registered", "Company 99999")


check_many_swaps()
check_long_register()
