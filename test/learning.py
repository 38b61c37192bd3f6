#!/usr/bin/env python3
"""Finds a conflict from real major faults, and lets every job finish."""
import re

from harness import *

skip_unless_faults_are_real()

# The second job can't run beside either of the others.
turns = start_turns(worker("a", 5, "b"), worker("b", 5, "a", "c"), worker("c", 5, "b"))
check("every job finishes", turns.wait(110) == 0)

out = read("out")
check("all three conflict", "jobs 1, 2 and 3 thrashed together" in out)
check("the first and third share a turn", "jobs 1 and 3 ran well together" in out)
check("each was paused", len(re.findall(r"^\d +done +\S+ +(?!0\.0s)\d", out, re.M)) == 3)
gain = re.search(r"went ([\d.]+) times as fast|did no measurable work", out)
check("the summary shows a gain", gain and float(gain[1] or "inf") > 2)

err = read("err")
check("it reports the conflict", "jobs 1, 2 and 3 push each other out of memory" in err)
check("it reports the turns", "running jobs 1 and 3, with job 2 paused" in err)

# Sharing the processors isn't thrashing.
turns = start_turns(*(worker(name, 1) for name in "defgh"))
check("every job finishes", turns.wait(60) == 0)
check("none is paused", "No job was paused." in read("out"))
