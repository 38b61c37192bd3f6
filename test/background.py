#!/usr/bin/env python3
"""Turns go on in the background under `stty tostop`, where a write would suspend the program."""
import os
import shlex

from harness import *

SH = "/bin/sh", "-i"

skip_unless_faults_are_real()

_, keyboard = start_shell(SH)
command = shlex.join([os.environ["PROGRAM"], *QUICK, *two_rivals()])
os.write(keyboard, f"stty tostop; {command} & {note_pid('turns', '$!')}; fg\n".encode())
turns, a, b = pid_of("turns"), pid_of("a"), pid_of("b")
read_until(keyboard, "running job 1, with job 2 paused")

os.write(keyboard, b"\x1a")
wait_until("Ctrl-Z suspends it", lambda: is_paused(turns))
os.write(keyboard, b"bg\n")
for running, paused in (a, b), (b, a), (a, b):
    wait_until("turns go on", lambda: is_running(running) and is_paused(paused), seconds=10)

os.write(keyboard, b"fg\n")
read_until(keyboard, "running job 2, with job 1 paused")

# When another program in its pipeline writes, the kernel stops the whole pipeline.
end_everything()
_, keyboard = start_shell(SH)
named = f"sh -c '{note_pid('turns')}; exec \"$@\"' sh"
os.write(keyboard, f"stty tostop; {named} {command} 2>&1 | cat\n".encode())
turns, a, b = pid_of("turns"), pid_of("a"), pid_of("b")
read_until(keyboard, "running job 1, with job 2 paused")

os.write(keyboard, b"\x1a")
wait_until("Ctrl-Z suspends it", lambda: is_paused(turns))
os.write(keyboard, b"bg\n")
wait_until("it's stopped with a job paused",
           lambda: is_paused(turns) and (is_paused(a) or is_paused(b)))
wait_until("every job runs meanwhile", lambda: is_running(a) and is_running(b), seconds=10)
