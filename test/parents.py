#!/usr/bin/env python3
"""A job's own processes aren't upset by each other's pauses."""
import os
import shutil
import signal

from harness import *

skip_unless_faults_are_real()


def beside_a_rival(command):
    return start_turns(worker("a", 3, "b"), command)


# With job control, a shell that sees its command stop goes on to the next one. Whether it sees that
# is a race, so there are several such shells, each waiting for the next.
write("step0", worker("b", 3, "a"))
for depth in range(1, 9):
    write(f"step{depth}", f"set -m; bash step{depth - 1}; echo $? >> results")

check("the jobs finish", beside_a_rival("bash step8").wait(60) == 0)
check("they took turns", "running job 1, with job 2 paused" in read("err"))
check("each shell waited for its command to end", read("results").split() == ["0"] * 8)

# When `script` hears that its command has stopped, it stops itself, and waits for a shell's `fg`.
if shutil.which("script"):
    recorded = f"{note_pid('script')}; exec script -qec 'bash step0' /dev/null"
    for ending in None, signal.SIGTERM, signal.SIGKILL:
        end_everything()
        turns = beside_a_rival(recorded)
        script, b = pid_of("script"), pid_of("b")
        wait_until("the job is paused", lambda: is_paused(script) and is_paused(b))
        if ending:
            turns.send_signal(ending)
            turns.wait(30)
            os.kill(pid_of("a"), signal.SIGKILL)  # Or the two would now thrash.
        wait_until("the job under script finishes", lambda: state(script) in ("Z", "gone"), 30)
