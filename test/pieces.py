#!/usr/bin/env python3
"""Runs the built program on a whole fleet's plans, which it does in pieces on every core. It has to
write what it would for the plan read whole, and a run that fails has to leave nothing behind."""
import os
import resource
import signal
import subprocess
import sys
import time
from collections import namedtuple

sys.dont_write_bytecode = True
sys.path.insert(0, os.path.join(os.path.dirname(os.path.abspath(__file__)), "..", "bench"))
import fleet

# A run's exit code, standard output and standard error, and the lines that it saved.
Answer = namedtuple("Answer", "exit_code report errors proposed")

DRAFT = [f"{row}\n".encode() for row in fleet.rows(300_000)]


def command(plan, out, *flags):
    return [os.environ["PROGRAM"], plan, "--ports", ",".join(fleet.PORTS), "--out", out, *flags]


def run(plan, out, *flags, **options):
    start = time.monotonic()
    result = subprocess.run(command(plan, out, *flags), capture_output=True, timeout=60, **options)
    print(f"{plan} to {out} took {time.monotonic() - start:.2f} s")
    return Answer(result.returncode, result.stdout, result.stderr, read(out))


def write(path, lines):
    with open(path, "wb") as file:
        file.writelines(lines)


def read(path):
    with open(path, "rb") as file:
        return file.readlines()


def with_second_container_last(lines):
    return lines[:2] + lines[3:] + [lines[2]]


def with_inversion_limits(lines):
    limits = [b"", b"", b"", b"0", b"", b"", b"", b"", b"", b"1000000000"] + [b""] * 13
    return [line[:-1] + b"," + (limits[at % len(limits)] if at else b"max_inversion_kg") + b"\n"
            for at, line in enumerate(lines)]


def with_notes(lines):
    yield b"note,note," + lines[0]
    for at, line in enumerate(lines[1:]):
        yield b'"row\n%d",%b,%b' % (at, b"" if at % 100 else b'"reefer\n4 C, dry\n"', line)


def solve_both_ways(draft, *flags):
    """Returns the answer for a draft in pieces, having checked that it's the same read whole."""
    write("plan.csv", draft)
    in_pieces = run("plan.csv", "pieces.csv", *flags)
    assert in_pieces.exit_code == 1, in_pieces.errors
    assert len(in_pieces.proposed) == len(draft)

    # One row that's apart from its stack makes the program read the plan whole.
    write("plan.csv", with_second_container_last(draft))
    whole = run("plan.csv", "whole.csv", *flags)
    assert whole == in_pieces._replace(proposed=with_second_container_last(in_pieces.proposed))
    return in_pieces


def fail_cleanly(draft, exit_code, **options):
    """Returns the message of a run that has to print no report, and change no file."""
    earlier = [b"an earlier plan\n"]
    write("plan.csv", draft)
    write("earlier.csv", earlier)
    names = sorted(os.listdir())
    answer = run("plan.csv", "earlier.csv", **options)
    assert (answer.exit_code, answer.report) == (exit_code, b""), answer.errors
    assert answer.proposed == earlier and sorted(os.listdir()) == names
    return answer.errors.decode()


def check_limits_and_threshold(usual):
    """Each changes the report, but not the number of stacks that are flagged."""
    draft = with_inversion_limits(DRAFT)
    limited = solve_both_ways(draft, "--max-inversion", "5000")
    assert limited.errors == usual.errors and limited.report != usual.report

    sparing = solve_both_ways(draft, "--max-inversion", "5000", "--min-saving", "2")
    assert sparing.errors == usual.errors and sparing.report != limited.report


def check_notes(usual):
    """Notes with line breaks, in two columns with one name, change nothing and are saved."""
    write("plan.csv", with_notes(DRAFT))
    noted = run("plan.csv", "notes.csv")
    assert noted._replace(proposed=usual.proposed) == usual
    assert b"".join(noted.proposed) == b"".join(with_notes(usual.proposed))


def check_modes_and_links(usual):
    """A new file has the usual mode, one that's replaced keeps its own, and a link stays a link."""
    write("plan.csv", DRAFT)
    assert run("plan.csv", "new.csv", umask=0o002) == usual
    assert os.stat("new.csv").st_mode & 0o777 == 0o666 & ~0o002

    write("new.csv", [b"an earlier plan\n"])
    os.chmod("new.csv", 0o640)
    assert run("-", "new.csv", input=b"".join(DRAFT), umask=0o002) == usual
    assert os.stat("new.csv").st_mode & 0o777 == 0o640

    os.symlink("target.csv", "link.csv")
    with open("plan.csv", "rb") as file:
        assert run("-", "link.csv", stdin=file) == usual
    assert read("target.csv") == usual.proposed and os.path.islink("link.csv")


def check_late_mistakes():
    """A mistake in the last rows is found only after the rest have been written."""
    stack, tier, box, rest = DRAFT[1].decode().split(",", 3)
    lower = stack.lower()
    for starts, problem in [
        ([f"another,{tier},{box}"], f'container "{box}" is already on line 2'),
        ([f"another,99,{box}\u200b"], f'container "{box}<U+200B>" is already on line 2'),
        ([f"{lower},99,another"], f'stack "{lower}" looks like "{stack}" on line 2'),
        (['",98,one', '",99,two'], "a quoted cell looks like more than one row"),
    ]:
        draft = DRAFT + [f"{start},{rest}".encode() for start in starts]
        assert fail_cleanly(draft, 2) == f"restack: line {len(DRAFT) + 1}: {problem}\n"


def check_failed_write():
    """The write fails partway, at a limit on the size of a file."""
    limit = 20 << 20
    message = fail_cleanly(
        DRAFT, 3, preexec_fn=lambda: resource.setrlimit(resource.RLIMIT_FSIZE, (limit, limit)))
    assert "the proposed plan wasn't saved" in message


def check_closed_pipe(usual):
    """A reader of the proposed plan that goes away ends the program quietly."""
    write("plan.csv", DRAFT)
    with subprocess.Popen(command("plan.csv", "/dev/stdout"),
                          stdout=subprocess.PIPE, stderr=subprocess.PIPE) as piped:
        assert piped.stdout.readline() == usual.proposed[0]
        piped.stdout.close()
        assert (piped.stderr.read(), piped.wait(timeout=60)) == (b"", -signal.SIGPIPE)


def main():
    usual = solve_both_ways(DRAFT)
    check_limits_and_threshold(usual)
    check_notes(usual)
    check_modes_and_links(usual)
    check_late_mistakes()
    check_failed_write()
    check_closed_pipe(usual)


main()
