#!/usr/bin/env python3
"""Runs the built program on a large plan, without inversion limits and with them, and checks what
it writes against the spec's rules. Each plan is then run again with --min-saving."""
import csv
import itertools
import os
import random
import subprocess
import time
from collections import Counter, defaultdict

PORTS = [f"P{number:02}" for number in range(12)]
COLUMNS = ["stack", "tier", "container", "destination", "weight_kg", "limit_kg", "pinned"]

MAX_INVERSION = 5_000
MIN_SAVING = 3


def write_draft(path, has_limits):
    """Writes 20,000 ordinary stacks and one absurdly tall one, with their rows shuffled."""
    rng = random.Random(1)
    rows = []
    for stack in range(20_000):
        for tier in range(rng.randint(1, 12)):
            limit = rng.choice([30_000, 90_000, 192_000, 192_000, 216_000])
            pinned = "yes" if rng.random() < 0.05 else ""
            rows.append([f"S{stack}", f"{2 * tier + 2:02}", f"C{len(rows)}", rng.choice(PORTS),
                         rng.randint(2_200, 30_000), limit, pinned])
    for tier in range(3_000):
        rows.append(["tall", tier, f"C{len(rows)}", rng.choice(PORTS),
                     rng.randint(2_200, 30_000), rng.randint(0, 200_000_000), ""])
    if has_limits:
        add_limits(rows, rng)
    rng.shuffle(rows)
    with open(path, "w", newline="") as file:
        csv.writer(file).writerows([COLUMNS + ["max_inversion_kg"] * has_limits] + rows)


def add_limits(rows, rng):
    """Gives some rows a limit, and drafts half the stacks heavy low, so that their limits bind."""
    for _, group in itertools.groupby(rows, key=lambda row: row[0]):
        stack = list(group)
        weights = [row[4] for row in stack]
        if rng.random() < 0.5:
            weights.sort(reverse=True)
        for row, weight in zip(stack, weights):
            row[4] = weight
            row.append(rng.choice([0, 2_000, 15_000, 1_000_000_000]) if rng.random() < 0.1 else "")


def read_stacks(path):
    stacks = defaultdict(list)
    with open(path, newline="") as file:
        for row in csv.DictReader(file):
            stacks[row["stack"]].append(row)
    return {name: sorted(rows, key=lambda row: int(row["tier"])) for name, rows in stacks.items()}


def is_valid(stack):
    load = 0
    for row in reversed(stack):
        if load > int(row["limit_kg"]):
            return False
        load += int(row["weight_kg"])
    return True


def lifts(stack):
    aboard = [row["destination"] for row in stack]
    by_port = Counter()
    for port in PORTS:
        if port in aboard:
            by_port[port] = sum(other != port for other in aboard[aboard.index(port):])
            aboard = [other for other in aboard if other != port]
    return by_port


def inversion(stack):
    weights = [int(row["weight_kg"]) for row in stack]
    return max(max(weights[at:]) - weight for at, weight in enumerate(weights))


def inversion_limit(stack):
    own = [int(row["max_inversion_kg"]) for row in stack if row["max_inversion_kg"]]
    return min(own, default=MAX_INVERSION)


def valid_orders(draft):
    for free in map(iter, itertools.permutations(row for row in draft if not row["pinned"])):
        order = [row if row["pinned"] else next(free) for row in draft]
        if is_valid(order):
            yield order


def check_inversions(drafts, proposals, report):
    over_limit, forced_count = {}, 0
    for name, draft in drafts.items():
        limit, before, after = inversion_limit(draft), inversion(draft), inversion(proposals[name])
        if after > limit:
            over_limit[name] = [f"{number:,}" for number in [limit, before, after]]
        if after > max(limit, before):
            assert not is_valid(draft), name
            if len(draft) <= 6:
                assert after == min(map(inversion, valid_orders(draft))), name
                forced_count += 1

    assert forced_count > 100
    table = report.split("Over the inversion limit, in kg\n")[1].split("\n\n")[0]
    assert {line.split()[0]: line.split()[1:4] for line in table.splitlines()[1:]} == over_limit


def cells(stack, columns):
    return [[row[column] for column in columns] for row in stack]


def check_stack(draft, proposed):
    """Returns the result that the stack should have been given."""
    unchanging = [column for column in draft[0] if column != "tier"]
    assert sorted(cells(draft, unchanging)) == sorted(cells(proposed, unchanging))
    assert cells(draft, ["tier"]) == cells(proposed, ["tier"])
    for before, after in zip(draft, proposed):
        assert not before["pinned"] or before["container"] == after["container"]

    if cells(draft, COLUMNS) == cells(proposed, COLUMNS):
        return "kept" if is_valid(draft) else "flagged"
    assert is_valid(proposed)
    if not is_valid(draft):
        return "repaired"
    assert sum(lifts(proposed).values()) < sum(lifts(draft).values())
    return "improved"


def check_run(drafts, has_limits, *flags):
    """Returns the proposed stacks."""
    start = time.monotonic()
    run = subprocess.run(
        [os.environ["PROGRAM"], "draft.csv", "--ports", ",".join(PORTS), "--out", "proposed.csv"]
        + ["--max-inversion", str(MAX_INVERSION)] * has_limits + list(flags),
        capture_output=True, text=True, timeout=60)
    print(f"the run took {time.monotonic() - start:.2f} s")
    assert run.returncode == 1, run.stderr

    proposals = read_stacks("proposed.csv")
    assert drafts.keys() == proposals.keys()
    results, unloaded, before, after = Counter(), Counter(), Counter(), Counter()
    for name, draft in drafts.items():
        result = check_stack(draft, proposals[name])
        assert all(row["stack_result"] == result for row in proposals[name]), name
        results[result] += 1
        unloaded.update(row["destination"] for row in draft)
        before.update(lifts(draft))
        after.update(lifts(proposals[name]))

    printed = {line.split()[0]: line.replace(",", "").split()[1:]
               for line in run.stdout.splitlines() if line}
    for result in ["kept", "improved", "repaired", "flagged"]:
        assert int(printed[result][0]) == results[result] > 0, result
    for port in PORTS:
        expected = [unloaded[port], before[port], after[port], before[port] - after[port]]
        assert [int(number) for number in printed[port]] == expected, port
    if has_limits:
        check_inversions(drafts, proposals, run.stdout)
    return proposals


def check_plan(has_limits):
    write_draft("draft.csv", has_limits)
    drafts = read_stacks("draft.csv")
    usual = check_run(drafts, has_limits)
    with_threshold = check_run(drafts, has_limits, "--min-saving", str(MIN_SAVING))

    seen = Counter()
    for name, draft in drafts.items():
        saving = sum(lifts(draft).values()) - sum(lifts(usual[name]).values())
        expected = draft if is_valid(draft) and saving < MIN_SAVING else usual[name]
        assert cells(with_threshold[name], COLUMNS) == cells(expected, COLUMNS), name
        seen[is_valid(draft), saving] += 1

    for case in itertools.product([True, False], [MIN_SAVING - 1, MIN_SAVING]):
        assert seen[case] > 100, case


check_plan(has_limits=False)
check_plan(has_limits=True)
