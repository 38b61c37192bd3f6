#!/usr/bin/env python3
"""A job under a CPU limiter hides no thrashing, doesn't keep its turn, and isn't blamed."""
import time

from harness import *

SLEEPER = f"sh -c '{note_pid('sleeper')}; exec sleep 120'"

skip_unless_faults_are_real()


def limited(when, command):
    return f"{python('limiter.py')} {when} {command}"


turns = start_turns("--max-turn=1m", *two_rivals(), limited("now", SLEEPER))
wait_until("the others' conflict is proved", lambda: "push each other" in read("err"), seconds=30)
quit_and_end(turns)

first, second = two_rivals()
turns = start_turns("--max-turn=1m", first, limited("later", SLEEPER) + " & " + second)
a = pid_of("a")
wait_until("the limited job has its turn", lambda: is_paused(a))
wait_until("it gives the turn up", lambda: is_running(a), seconds=20)
quit_and_end(turns)

# This one faults all the time, since it has always just been resumed.
turns = start_turns("--max-turn=1m", "WARMUP=9 STAYS=0 " + limited("now", worker("a", 60)),
                    worker("b", 60))
time.sleep(4)
quit_and_end(turns)
check("its own faults split no group", "No job was paused" in read("out"))
check("the group is judged", "run well together" in read("err"))
