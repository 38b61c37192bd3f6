#!/usr/bin/env python3
"""A job that warms up in a trial group keeps the turn it has earned when the group is split."""
import os
import re
import signal
import time

from harness import *

skip_unless_faults_are_real()


def seconds_after_first_resume(max_turn):
    start_turns("--warmup=200ms", "--window=200ms", "--min-turn=500ms", f"--max-turn={max_turn}",
                "WARMUP=0.3 " + worker("a", 60, "b", "c"),
                worker("b", 60, "a", "c"), worker("c", 60, "a", "b"))
    first = pid_of("a")
    wait_until("the first job is paused", lambda: is_paused(first))
    wait_until("it's resumed", lambda: is_running(first))
    resumed_at = time.monotonic()
    wait_until("it's paused again", lambda: is_paused(first))
    seconds = time.monotonic() - resumed_at
    end_everything()
    return seconds


check("its turn grows with its warmup", seconds_after_first_resume("5s") > 2.2)
check("its turn is still limited", seconds_after_first_resume("1s") < 2.2)

# The first turn's warmup comes before any job is paused, so it's no part of taking turns.
a, b = two_rivals()
turns = start_turns("--max-turn=1m", "WARMUP=2 " + a, b)
os.kill(pid_of("a"), signal.SIGCONT)
wait_until("the group is split", lambda: is_paused(pid_of("b")))
wait_until("the conflict is proved", lambda: "push each other" in read("err"))
quit_run(turns)
took, warming = map(float, re.search(r"took (\S+)s, of which (\S+)s", read("out")).groups())
check("the summary's warmup is a part of its time", warming < took)

# The next look is a second away.
end_everything()
turns = start_turns("--window=5s", "--max-turn=1m", *two_rivals())
second = pid_of("b")
wait_until("the group is split", lambda: is_paused(second))
quit_run(turns)
check("the summary has the turn that quitting cut short", "\n1 turn took " in read("out"))
