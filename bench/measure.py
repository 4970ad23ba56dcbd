#!/usr/bin/env python3
"""Times builds on a plan from fleet.py, in turns, with the full report and --out.

    python3 bench/measure.py PLAN RUNS PROGRAM...

The report and the proposed plan are written beside PLAN, and have to be the same for every build.
With REPLACE=1, each run replaces the proposed plan of the run before it.
"""
import hashlib
import os
import statistics
import subprocess
import sys
import time
from collections import defaultdict

from fleet import PORTS


def run(program, plan):
    """Returns the wall time and CPU time in ms, the peak memory in MB, and a digest of the output."""
    outputs = [f"{plan}.report", f"{plan}.proposed"]
    for path in filter(os.path.exists, outputs[:1] if os.environ.get("REPLACE") else outputs):
        os.remove(path)
    os.sync()

    with open(outputs[0], "wb") as report:
        start = time.perf_counter()
        child = subprocess.Popen([program, plan, "--ports", ",".join(PORTS), "--out", outputs[1]],
                                 stdout=report, stderr=subprocess.DEVNULL)
        _, status, usage = os.wait4(child.pid, 0)
        wall = time.perf_counter() - start

    digest = hashlib.sha1(bytes([os.waitstatus_to_exitcode(status)]))
    for path in filter(os.path.exists, outputs):
        with open(path, "rb") as file:
            while block := file.read(1 << 16):
                digest.update(block)
    cpu = usage.ru_utime + usage.ru_stime
    return wall * 1e3, cpu * 1e3, usage.ru_maxrss / 1024, digest.hexdigest()


plan, count, *programs = sys.argv[1:]
runs = defaultdict(list)
for _ in range(int(count)):
    for program in programs:
        runs[program].append(run(program, plan))

for program, results in runs.items():
    wall, cpu, memory, _ = zip(*results)
    print(f"{program}: {statistics.median(wall):.1f} ms (best {min(wall):.1f}), "
          f"{statistics.median(cpu):.0f} ms of CPU, {statistics.median(memory):.1f} MB")
assert len({result[3] for results in runs.values() for result in results}) == 1, "outputs differ"
