#!/usr/bin/env python3
"""Tells thrashing from what only looks like it, by real major faults."""
from harness import *

skip_unless_faults_are_real()

CONFLICT, RUNS_WELL = "push each other out of memory", "run well together"


def progress(*arguments, until):
    turns = start_turns("--window=300ms", "--min-turn=500ms", *arguments)
    wait_until(f"it says {until!r}", lambda: until in read("err"), seconds=20)
    turns.terminate()
    turns.wait(30)
    end_everything()
    return read("err")


# Each rival has under 200 faults a second, so only the four together can pass a higher rate.
rivals = [worker(name, 60, *"abcd".replace(name, "")) for name in "abcd"]
check("they take turns", "paused" in progress("--fault-rate=300", *rivals, until=CONFLICT))
check("none is paused", "paused" not in progress("--fault-rate=1500", *rivals, until=RUNS_WELL))
