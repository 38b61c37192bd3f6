#!/usr/bin/env python3
"""Takes turns among processes that are already running, and touches no others."""
import os
import re
import signal
import sys
import time

from harness import *

ENDS_ITS_FIRST_THREAD = """
import ctypes, threading, time
threading.Thread(target=time.sleep, args=[120]).start()
ctypes.CDLL(None).pthread_exit(None)
"""

skip_unless_faults_are_real()

a, b = (start("exec " + rival, shell=True) for rival in two_rivals())
stopped_by_hand = start(["sleep", "120"])
headless = start([sys.executable, "-c", ENDS_ITS_FIRST_THREAD])
bystander = start(["sleep", "120"])
stopped_by_hand.send_signal(signal.SIGSTOP)
wait_until("it stops", lambda: is_paused(stopped_by_hand.pid))
wait_until("its first thread ends", lambda: state(headless.pid) == "Z")
[other_thread] = set(os.listdir(f"/proc/{headless.pid}/task")) - {str(headless.pid)}
headless.send_signal(signal.SIGSTOP)
wait_until("its other thread stops", lambda: is_paused(other_thread))

# With so long a window, the jobs are only looked at once a second.
slow = "--window 5s --max-turn 6s".split()
turns = start_turns(*slow, *(f"--pid={job.pid}" for job in (a, b, stopped_by_hand, headless)))
wait_until("the first job runs alone", lambda: is_paused(b.pid) and is_running(a.pid))
a.kill()
killed_at = time.monotonic()
wait_until("the second job runs", lambda: is_running(b.pid))
check("it doesn't wait for the next look", time.monotonic() - killed_at < 0.8)

quit_run(turns)
check("the first job has ended", re.search(r"^1 +ended ", read("out"), re.M))
check("the job that was stopped by hand stays so", is_paused(stopped_by_hand.pid))
check("so does one whose first thread has ended", is_paused(other_thread))
check("the others run", is_running(b.pid) and is_running(bystander.pid))
