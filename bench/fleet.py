#!/usr/bin/env python3
"""Prints a fleet's draft plans in one CSV file, for timing and for the scripts in test/.

A stack has 4 to 10 containers for 2 to 4 ports. There are 300,000 stacks unless STACKS is given.

    python3 bench/fleet.py [STACKS] > tmp/fleet.csv
"""
import random
import sys

PORTS = "CNSHA,CNNGB,HKHKG,SGSIN,LKCMB,AEJEA,EGPSD,ESALG,NLRTM,DEHAM".split(",")
OWNERS = ["MSKU", "MSCU", "CMAU", "HLXU", "OOLU", "EGHU", "TCNU", "TGHU"]


def draft(rng):
    """Returns each container's destination, weight and limit, from the bottom up."""
    ports = rng.sample(PORTS, rng.randint(2, 4))
    stack = []
    for _ in range(rng.randint(4, 10)):
        is_strong = rng.random() < 0.8
        limit = rng.randint(192_000, 216_000) if is_strong else rng.randint(0, 96_000)
        stack.append((rng.choice(ports), rng.randint(2_200, 30_480), limit))

    # Most planners have put the weak containers on top, so most drafts are valid.
    if rng.random() < 0.93:
        stack.sort(key=lambda container: -container[1] - container[2])
    return stack


def rows(stack_count):
    rng = random.Random(1)
    yield "stack,tier,container,destination,weight_kg,limit_kg,pinned"
    serial = 0
    for stack in range(stack_count):
        ship, slot = divmod(stack, 2_000)
        name = f"V{ship:03}-{slot // 20:02}-{slot % 20:02}"
        for tier, (port, weight, limit) in enumerate(draft(rng)):
            serial += 1
            container = f"{rng.choice(OWNERS)}{serial * 7_368_787 % 10_000_000:07}"
            pinned = "yes" if rng.random() < 0.05 else ""
            yield f"{name},{2 * tier + 2:02},{container},{port},{weight},{limit},{pinned}"


if __name__ == "__main__":
    for row in rows(int(sys.argv[1]) if sys.argv[1:] else 300_000):
        print(row)
