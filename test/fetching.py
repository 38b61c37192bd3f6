#!/usr/bin/env python3
"""Warns once of each job whose whole turn goes on fetching its memory back."""
import re

from harness import *

skip_unless_faults_are_real()


def warned():
    return sorted(re.findall(r"^turns: job (\d)\b.* longer --max-turn", read("err"), re.M))


turns = start_turns("--quiet", "--warmup=200ms", "--window=200ms", "--min-turn=500ms",
                    "--max-turn=1s", "WARMUP=3 " + worker("a", 60, "b"),
                    "WARMUP=3 " + worker("b", 60, "a"))
a, b = pid_of("a"), pid_of("b")
wait_until("both jobs are named", lambda: warned() == ["1", "2"], seconds=20)
for running, paused in [(a, b), (b, a)] * 2:
    wait_until("--max-turn still holds", lambda: is_running(running) and is_paused(paused),
               seconds=10)

turns.terminate()
turns.wait(30)
check("each is named once, and nothing else is said", read("err").count("\n") == 2)
