#!/usr/bin/env python3
"""Warns once of each job whose whole turn goes on fetching its memory back."""
import re

from harness import *

skip_unless_faults_are_real()


def warned():
    return sorted(re.findall(r"^turns: job (\d)\b.* longer --max-turn", read("err"), re.M))


turns = start_turns("--quiet", "--warmup=200ms", "--window=200ms", "--min-turn=500ms",
                    "--max-turn=1s", *("WARMUP=3 " + rival for rival in two_rivals()))
a, b = rival_pids()
wait_until("both jobs are named", lambda: warned() == ["1", "2"], seconds=20)
for running, paused in [(a, b), (b, a)] * 2:
    wait_until("--max-turn still holds", lambda: is_running(running) and is_paused(paused),
               seconds=10)

quit_run(turns)
check("each is named once, and nothing else is said", read("err").count("\n") == 2)
