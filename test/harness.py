"""What the Python scripts here share: messages, and desks at which to run the built program."""
import atexit
import json
import os
import pathlib
import subprocess
import tempfile
import time

PROGRAM = os.path.abspath(os.environ["PROGRAM"])

# Under these, "Noor", "Nour LLC" and "Al Nur" all clash.
NOOR_RULES = {"same_spellings": [["u", "oo", "ou"]], "ignored_words": ["al", "llc"]}


def apply(id, *names):
    return {"type": "apply", "id": id, "names": [*names]}


def add_name(id, name):
    return {"type": "add_name", "id": id, "name": name}


def withdraw_name(id, name):
    return {"type": "withdraw_name", "id": id, "name": name}


def withdraw(id):
    return {"type": "withdraw", "id": id}


def status(id):
    return {"type": "status", "id": id}


def register(id, name):
    return {"type": "register", "id": id, "name": name}


def release(id):
    return {"type": "release", "id": id}


def waiting(id, name, obstacles=("review",), passed_over=()):
    return {"type": "waiting", "id": id, "name": name, "obstacles": [*obstacles], "passed_over": [*passed_over]}


def awarded(id, name, passed_over=()):
    return {"type": "awarded", "id": id, "name": name, "passed_over": [*passed_over]}


def encode(messages, ending="\n"):
    """Writes them as the program does, one on each line, with `ending` after the last."""
    lines = [json.dumps(message, separators=(",", ":"), ensure_ascii=False) for message in messages]
    return ("\n".join(lines) + ending).encode() if lines else b""


def decode(output):
    return [json.loads(line) for line in output.splitlines()]


def as_file(contents):
    """Returns an ordinary file that's open only for reading, as after `< requests`."""
    with tempfile.NamedTemporaryFile(dir=".", delete=False) as file:
        file.write(contents)
    return open(file.name, "rb")


class Desk:
    """A new folder with its own rules and reviewer. The program and its reviewers run there."""

    def __init__(self, rules=None, review="echo approved", shell="/bin/sh"):
        self.folder = pathlib.Path(tempfile.mkdtemp(dir="."))
        (self.folder / "rules.json").write_text(json.dumps(rules or {}))
        self.set_review(review, shell)

    def set_review(self, script, shell="/bin/sh"):
        # It's renamed into place, since the old one may be running.
        new = self.folder / "review.new"
        new.write_text(f"#!{shell}\n{script}\n")
        new.chmod(0o755)
        new.rename(self.folder / "review")

    def start(self, *options, reviewer="./review", **settings):
        """Starts a worker, which has pipes for its input and output unless others are given."""
        return self._start(["--rules", "rules.json", "--reviewer", reviewer, *options], **settings)

    def run(self, input, *options, exit_code=0, **settings):
        """Runs a worker to its end, and returns its output. Bytes are sent through a pipe."""
        if isinstance(input, bytes):
            return finish(self.start(*options, **settings), exit_code, input)
        with input:
            return finish(self.start(*options, stdin=input, **settings), exit_code)

    def list(self, *options, exit_code=0):
        return finish(self._start(["--list", *options]), exit_code)

    def _start(self, options, stdin=subprocess.PIPE, **settings):
        command = [PROGRAM, "--desk", "desk", *options]
        process = subprocess.Popen(command, cwd=self.folder, stdin=stdin, stdout=subprocess.PIPE, **settings)
        atexit.register(process.kill)  # A check that fails leaves nothing running.
        return process


def finish(process, exit_code=0, input=None):
    output, _ = process.communicate(input)
    assert process.returncode == exit_code, (process.args, process.returncode)
    return output


def send(worker, *requests):
    worker.stdin.write(encode(requests))
    worker.stdin.flush()


def wait_until(is_true):
    give_up_at = time.monotonic() + 20
    while not is_true():
        assert time.monotonic() < give_up_at
        time.sleep(0.01)
