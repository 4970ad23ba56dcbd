#!/usr/bin/env python3
"""Gives the built program a draft in each way that it can read a file, with each kind of name for
--out. The draft is never changed, and --out is refused exactly when it's the draft."""
import itertools
import os
import subprocess
import sys
import tempfile

sys.dont_write_bytecode = True
sys.path.insert(0, os.path.join(os.path.dirname(os.path.abspath(__file__)), "..", "bench"))
import fleet

DRAFT_NAMES = ["draft.csv", "./draft.csv", "folder/../draft.csv", "link.csv", "hard.csv"]
OTHER_NAMES = ["new.csv", "copy.csv", "link-to-copy.csv"]

# Each is a PLAN, and the file that standard input is redirected from.
INPUTS = ([(name, os.devnull) for name in DRAFT_NAMES]
          + list(itertools.product(["-", "/dev/stdin"], DRAFT_NAMES)))


def read(path):
    with open(path) as file:
        return file.read()


def make_files(draft):
    for name in ["draft.csv", "copy.csv"]:
        with open(name, "w") as file:
            file.write(draft)
    os.mkdir("folder")
    os.symlink("draft.csv", "link.csv")
    os.link("draft.csv", "hard.csv")
    os.symlink("copy.csv", "link-to-copy.csv")


def check(draft, plan, stdin, out):
    make_files(draft)
    with open(stdin) as file:
        result = subprocess.run(
            [os.environ["PROGRAM"], plan, "--ports", ",".join(fleet.PORTS), "--out", out],
            stdin=file, capture_output=True, text=True, timeout=60)

    case = f"{plan} --out {out} < {stdin}"
    assert all(read(name) == draft for name in DRAFT_NAMES), f"{case} changed the draft"
    if out in DRAFT_NAMES:
        assert (result.returncode, result.stdout, result.stderr) == (
            2, "", "restack: --out would overwrite the draft\n"), case
    else:
        assert result.returncode == 1, f"{case}: {result.stderr}"
        assert read(out).count(",flagged\n") > 0, case


top = os.getcwd()
for stack_count in [200, 2_000]:  # The first is read whole, and the second in pieces.
    draft = "".join(f"{row}\n" for row in fleet.rows(stack_count))
    for (plan, stdin), out in itertools.product(INPUTS, DRAFT_NAMES + OTHER_NAMES):
        with tempfile.TemporaryDirectory(dir=top) as folder:
            os.chdir(folder)
            check(draft, plan, stdin, out)
            os.chdir(top)
