#!/usr/bin/env python3
"""Leaves a real shell while its jobs are paused. Each has to survive, or have been warned of."""
import itertools
import os
import signal
import time

from harness import *

write_sleeping_job()

# The ways in which people shield a job from its shell, in every combination.
shields = list(itertools.product(["", "nohup", "setsid", "setsid nohup"],
                                 ["", "disown", "disown -h"]))

for leaving in "exit", "hang up":
    shell, keyboard = start_shell()
    for number, (before, after) in enumerate(shields):
        os.write(keyboard, f"{before} sh job {number} > /dev/null 2>&1 & {after}\n".encode())
    pids = [pid_of(number) for number in range(len(shields))]

    # The group isn't judged for minutes, so a second add is paused.
    first, second = start(["sleep", "120"]), start(["sleep", "120"])
    turns = listen("--window=5m", "--max-turn=1h", f"--pid={first.pid}")
    start_add(f"--pid={second.pid}", log="joining")
    wait_until("the first add joins", lambda: row(2))
    start_add("--quiet", *(f"--pid={pid}" for pid in pids))
    wait_until("the jobs are paused", lambda: all(map(is_paused, pids)))

    if leaving == "exit":
        os.write(keyboard, b"jobs > /dev/null\nexit\nexit\n")
    else:
        shell.send_signal(signal.SIGHUP)
    shell.wait(10)
    turns.terminate()
    wait_until("the caller has said all", lambda: "no longer supervised" in read("add.err"))
    turns.wait(30)
    time.sleep(0.5)

    ended = [pid for pid in pids if not is_running(pid)]
    check("leaving the shell ends some jobs", ended)
    for pid, shield in zip(pids, shields):
        is_warned_of = f"--pid {pid}: leaving" in read("add.err")
        check(f"{shield} survives {leaving!r}, or is warned of", pid not in ended or is_warned_of)
        if "setsid" in shield[0]:
            check(f"{shield} is a safe remedy", pid not in ended and not is_warned_of)
    end_everything()
