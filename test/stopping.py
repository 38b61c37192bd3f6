#!/usr/bin/env python3
"""Whichever signal stops the program, every job runs until it's continued."""
import os
import signal

from harness import *

skip_unless_faults_are_real()

STOPS = signal.SIGSTOP, signal.SIGTSTP, signal.SIGTTIN, signal.SIGTTOU


def as_a_shells_job():
    """The kernel drops most of these signals for a process that leads its own session."""
    os.setpgid(0, 0)
    for number in STOPS[1:]:
        signal.signal(number, signal.SIG_DFL)


with open("err", "w") as err:
    command = [os.environ["PROGRAM"], *QUICK, *two_rivals()]
    turns = start(command, stdout=err, stderr=err, preexec_fn=as_a_shells_job)
pids = rival_pids()

for number in STOPS:
    wait_until("they take turns", lambda: sum(map(is_paused, pids)) == 1)
    turns.send_signal(number)
    wait_until(f"{number.name} stops it", lambda: is_paused(turns.pid))
    wait_until(f"every job runs after {number.name}", lambda: all(map(is_running, pids)), 10)
    turns.send_signal(signal.SIGCONT)

wait_until("they take turns", lambda: sum(map(is_paused, pids)) == 1)
turns.kill()
wait_until("the guardian is still on watch", lambda: all(map(is_running, pids)), 10)
