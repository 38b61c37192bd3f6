#!/usr/bin/env python3
"""Tells thrashing from what only looks like it, by real major faults."""
import os
import signal
import sys
import time

from harness import *

skip_unless_faults_are_real()

CONFLICT, RUNS_WELL = "push each other out of memory", "run well together"
BOOK = python("book.py")


def progress(*arguments, until, and_seconds=0):
    turns = start_turns("--window=300ms", "--min-turn=500ms", *arguments)
    wait_until(f"it says {until!r}", lambda: until in read("err"), seconds=20)
    time.sleep(and_seconds)
    quit_and_end(turns)
    return read("err")


# Each rival has under 200 faults a second, so only the four together can pass a higher rate.
rivals = [worker(name, 60, *"abcd".replace(name, "")) for name in "abcd"]
check("they take turns", "paused" in progress("--fault-rate=300", *rivals, until=CONFLICT))
check("none is paused", "paused" not in progress("--fault-rate=1500", *rivals, until=RUNS_WELL))

# Memory that a job has given back doesn't make a load look like thrashing, whichever job it was.
frees = f"'{sys.executable}' -c 'import time; x = b\"x\" * (50 << 20); time.sleep(0.5)'"
computes = f"exec {worker('a', 60)}"
for jobs in (f"{BOOK}; {BOOK}", computes), (BOOK, f"{frees}; {computes}"):
    seen = progress(jobs[0] + "; echo loaded >&2", jobs[1], until="\nloaded")
    check("they stay together", RUNS_WELL in seen and "paused" not in seen)

# Nor does fetching it back after a resume in the middle of a turn, though that takes five windows.
turns = start_turns("--window=300ms", "--min-turn=1m", "--max-turn=1m",
                    f"{note_pid('refill')}; exec {python('refill.py')}", computes)
wait_until("they're judged", lambda: RUNS_WELL in read("err"), seconds=20)
refill = pid_of("refill")
os.kill(refill, signal.SIGTSTP)
wait_until("it stops", lambda: is_paused(refill))
time.sleep(0.5)
os.kill(refill, signal.SIGCONT)
time.sleep(2.5)
quit_and_end(turns)
check("they stay together", "paused" not in read("err"))

# But pages that keep being lost are thrashing, even if each climb outlasts three windows.
climbers = ["PAGES=200 " + rival for rival in two_rivals()]
check("they take turns", "paused" in progress(*climbers, until=CONFLICT))

# A job that's its own rival only waits for the disk, whatever else runs.
waiters = [worker(name, 60, name) for name in "abc"]
seen = progress("--max-turn=900ms", *waiters, until="jobs 1, 2 and 3 " + RUNS_WELL, and_seconds=3)
check("they prove no conflict", CONFLICT not in seen)
