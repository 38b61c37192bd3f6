"""Runs a command, and stops and resumes it five times a second, as cpulimit does.

    limiter.py now|later COMMAND...

With "later", it only begins once it has itself been resumed.
"""
import signal
import subprocess
import sys
import time

begun = [True] if sys.argv[1] == "now" else []
signal.signal(signal.SIGCONT, lambda *_: begun.append(True))
child = subprocess.Popen(sys.argv[2:])
while child.poll() is None:
    if begun:
        child.send_signal(signal.SIGSTOP)
        time.sleep(0.1)
        child.send_signal(signal.SIGCONT)
    time.sleep(0.1)
