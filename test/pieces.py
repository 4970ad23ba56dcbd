#!/usr/bin/env python3
"""Runs the built program on a whole fleet's plans, which it does in pieces on every core, and
compares what it writes with what it writes when it has to read the same plan whole."""
import os
import resource
import signal
import subprocess
import sys
import time

sys.dont_write_bytecode = True
sys.path.insert(0, os.path.join(os.path.dirname(os.path.abspath(__file__)), "..", "bench"))
import fleet


def run(plan, out, *flags, **options):
    start = time.monotonic()
    result = subprocess.run(
        [os.environ["PROGRAM"], plan, "--ports", ",".join(fleet.PORTS), "--out", out, *flags],
        capture_output=True, timeout=60, **options)
    print(f"{plan} to {out} took {time.monotonic() - start:.2f} s")
    return result


def write(path, lines):
    with open(path, "wb") as file:
        file.writelines(lines)


def read(path):
    with open(path, "rb") as file:
        return file.readlines()


def with_second_container_last(lines):
    return lines[:2] + lines[3:] + [lines[2]]


def with_notes(lines):
    yield b"note,note," + lines[0]
    for at, line in enumerate(lines[1:]):
        yield b'"row\n%d",%b,%b' % (at, b"" if at % 100 else b'"reefer\n4 C, dry\n"', line)


draft = [f"{row}\n".encode() for row in fleet.rows(300_000)]
write("together.csv", draft)
in_pieces = run("together.csv", "new.csv")
proposed = read("new.csv")
assert in_pieces.returncode == 1, in_pieces.stderr
assert len(proposed) == len(draft)

umask = os.umask(0)
assert os.stat("new.csv").st_mode & 0o777 == 0o666 & ~umask

# One row that's apart from its stack makes the program read the plan whole.
write("apart.csv", with_second_container_last(draft))
whole = run("apart.csv", "whole.csv")
assert (whole.returncode, whole.stderr) == (1, in_pieces.stderr)
assert whole.stdout == in_pieces.stdout
assert read("whole.csv") == with_second_container_last(proposed)

# The same goes for a plan with inversion limits, from the option and from a column.
limits = [b"", b"", b"", b"0", b"", b"", b"", b"", b"", b"1000000000"] + [b""] * 13
limited = [line[:-1] + b"," + (limits[at % len(limits)] if at else b"max_inversion_kg") + b"\n"
           for at, line in enumerate(draft)]
write("limited.csv", limited)
limited_pieces = run("limited.csv", "limited-new.csv", "--max-inversion", "5000")
write("apart.csv", with_second_container_last(limited))
limited_whole = run("apart.csv", "whole.csv", "--max-inversion", "5000")
assert (limited_pieces.returncode, limited_pieces.stderr) == (1, in_pieces.stderr)
assert limited_whole.stdout == limited_pieces.stdout != in_pieces.stdout
assert read("whole.csv") == with_second_container_last(read("limited-new.csv"))

# And for that plan with a threshold too.
flags = ["--max-inversion", "5000", "--min-saving", "2"]
sparing_pieces = run("limited.csv", "limited-new.csv", *flags)
sparing_whole = run("apart.csv", "whole.csv", *flags)
assert (sparing_pieces.returncode, sparing_pieces.stderr) == (1, in_pieces.stderr)
assert sparing_whole.stdout == sparing_pieces.stdout != limited_pieces.stdout
assert read("whole.csv") == with_second_container_last(read("limited-new.csv"))
del limited

# Notes with line breaks, in two columns with one name, change nothing and are saved as they were.
write("notes.csv", with_notes(draft))
noted = run("notes.csv", "whole.csv")
assert (noted.returncode, noted.stderr, noted.stdout) == (1, in_pieces.stderr, in_pieces.stdout)
assert b"".join(read("whole.csv")) == b"".join(with_notes(proposed))
os.remove("notes.csv")

# A file that's replaced keeps its mode, and a link stays a link.
os.chmod("whole.csv", 0o640)
assert run("-", "whole.csv", input=b"".join(draft)).stdout == in_pieces.stdout
assert read("whole.csv") == proposed and os.stat("whole.csv").st_mode & 0o777 == 0o640

os.symlink("target.csv", "link.csv")
with open("together.csv", "rb") as file:
    assert run("-", "link.csv", stdin=file).stdout == in_pieces.stdout
assert read("target.csv") == proposed and os.path.islink("link.csv")

# A mistake on the last line is found after the rest has been written, and leaves nothing of that.
stack, tier, container, rest = draft[1].split(b",", 3)
write("repeat.csv", draft + [b",".join([b"another", tier, container, rest])])
names = sorted(os.listdir())
refused = run("repeat.csv", "new.csv")
assert (refused.returncode, refused.stdout) == (2, b"")
assert refused.stderr.decode() == (
    f'restack: line {len(draft) + 1}: container "{container.decode()}" is already on line 2\n')
assert read("new.csv") == proposed and sorted(os.listdir()) == names

# Nor does a last line whose stack or container only looks like the first row's.
name, box = stack.decode(), container.decode()
for last, problem in [
    (f"{name.lower()},99,another", f'stack "{name.lower()}" looks like "{name}"'),
    (f"another,99,{box}\u200b", f'container "{box}<U+200B>" is already'),
]:
    write("alike.csv", draft + [f"{last},".encode() + rest])
    refused = run("alike.csv", "new.csv")
    os.remove("alike.csv")
    assert (refused.returncode, refused.stdout) == (2, b"")
    assert refused.stderr.decode() == f"restack: line {len(draft) + 1}: {problem} on line 2\n"
    assert read("new.csv") == proposed and sorted(os.listdir()) == names

# Nor do ditto marks on the last two lines.
write("ditto.csv", draft + [b'",98,one,' + rest, b'",99,two,' + rest])
refused = run("ditto.csv", "new.csv")
os.remove("ditto.csv")
assert (refused.returncode, refused.stdout) == (2, b"")
assert refused.stderr.decode() == (
    f"restack: line {len(draft) + 1}: a quoted cell looks like more than one row\n")
assert read("new.csv") == proposed and sorted(os.listdir()) == names

# Nor does a write that fails partway, here at a limit on the size of a file.
limit = 20 << 20
cut_off = run("together.csv", "new.csv",
              preexec_fn=lambda: resource.setrlimit(resource.RLIMIT_FSIZE, (limit, limit)))
assert (cut_off.returncode, cut_off.stdout) == (3, b""), cut_off.stderr
assert b"the proposed plan wasn't saved" in cut_off.stderr
assert read("new.csv") == proposed and sorted(os.listdir()) == names

# A reader of the proposed plan that goes away ends the program quietly.
with subprocess.Popen(
        [os.environ["PROGRAM"], "together.csv", "-p", ",".join(fleet.PORTS), "-o", "/dev/stdout"],
        stdout=subprocess.PIPE, stderr=subprocess.PIPE) as piped:
    assert piped.stdout.readline() == proposed[0]
    piped.stdout.close()
    assert (piped.stderr.read(), piped.wait(timeout=60)) == (b"", -signal.SIGPIPE)
