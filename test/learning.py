#!/usr/bin/env python3
"""Finds a conflict from real major faults, and lets every job finish."""
import re

from harness import *

skip_unless_faults_are_real()

# The second job can't run beside either of the others. Any judgment may come late, since Linux's
# count of a job's memory wavers, so neither a job nor a turn may end before it.
jobs = worker("a", 5, "b"), worker("b", 5, "a", "c"), worker("c", 5, "b")
turns = listen("--max-turn=1m", *("UNTIL=learned " + job for job in jobs))
wait_until("the pair is found", lambda: "jobs 1 and 3 run well together" in read("err"), seconds=60)
so_far = call("--status", "door").stdout
check("--status has just that pair", re.findall(r"^(.*) ran well", so_far, re.M) == ["jobs 1 and 3"])
check("and what thrashed", "thrashed together" in so_far)
touch("learned")
check("every job finishes", turns.wait(50) == 0)

out = read("out")
check("all three conflict", "jobs 1, 2 and 3 thrashed together" in out)
check("the first and third share a turn", "jobs 1 and 3 ran well together" in out)
check("each was paused", len(re.findall(r"^\d +done +\S+ +(?!0\.0s)\d", out, re.M)) == 3)
gain = re.search(r"went ([\d.]+) times as fast|did no measurable work", out)
check("the summary shows a gain", gain and float(gain[1] or "inf") > 2)

err = read("err")
check("it reports the conflict", "jobs 1, 2 and 3 push each other out of memory" in err)
check("it reports the turns", "running jobs 1 and 3, with job 2 paused" in err)
groups = re.findall(r"running jobs? (.*), with", err)
check("each is measured alone, and then each rotation tries a pair",
      groups[:8] == ["1", "2", "3", "1 and 2", "1", "2", "3", "1 and 3"])

# Sharing the processors isn't thrashing.
turns = start_turns(*(worker(name, 1) for name in "defgh"))
check("every job finishes", turns.wait(60) == 0)
check("none is paused", "No job was paused." in read("out"))
