"""Times builds on a suite from make_suite.py: python3 bench/measure.py FOLDER PROGRAM...

Builds that give the same answers print the same checksums.
"""
import os
import statistics
import subprocess
import sys
import time

RUNS = {"check": 30, "expand": 9}


def run(program, command):
    """Returns the run's seconds, and its peak memory in MB."""
    if os.path.exists("out"):
        os.remove("out")
    with open("out", "wb") as out:
        start = time.perf_counter()
        # A direct child's peak would include this script's own memory.
        done = subprocess.run(["time", "-f", "%M", program, command, "frases.txt", "suite"],
                              stdout=out, stderr=subprocess.PIPE)
        return time.perf_counter() - start, int(done.stderr.split()[-1]) / 1024


programs = [os.path.abspath(program) for program in sys.argv[2:]]
os.chdir(sys.argv[1])
for command, count in RUNS.items():
    for program in programs:
        seconds, peaks = zip(*(run(program, command) for _ in range(count)))
        checksum = subprocess.check_output(["cksum", "out"], text=True).split()[0]
        print(f"{command:6} {os.path.basename(program):8} {statistics.median(seconds) * 1000:8.1f} ms"
              f" {max(peaks):6.1f} MB  checksum {checksum}")
os.remove("out")
