#!/usr/bin/env python3
"""Warns at the start of each --pid that leaving its shell could end, and of no other.

This checks the warning itself. shell_really_left.py checks that it's given where it's needed.
"""
import re
import signal

from harness import *


def job(on_hangup, **options):
    return start(["sleep", "120"], preexec_fn=lambda: signal.signal(signal.SIGHUP, on_hangup),
                 **options)


def finish(jobs):
    for process in jobs:
        process.kill()


def warned():
    pattern = r"^turns: --pid (\d+): leaving .* shell while .* paused can end it"
    pattern += r".* nohup isn't enough.* shell open.* setsid"
    return [int(pid) for pid in re.findall(pattern, read("err"), re.M)]


for options in [], ["--quiet"]:
    at_risk = [job(signal.SIG_IGN), job(signal.SIG_DFL), job(signal.SIG_DFL)]
    jobs = [*at_risk, job(signal.SIG_DFL, start_new_session=True)]
    turns = start_turns(*options, *(f"--pid={process.pid}" for process in jobs), "true")
    wait_until("it warns while the jobs still run", lambda: len(warned()) == 3, seconds=10)
    finish(jobs)
    check("the exit code is unchanged", turns.wait(30) == 0)
    check("just those at risk are named, once", warned() == [process.pid for process in at_risk])
    check("all are supervised", len(re.findall(r"^\d +ended ", read("out"), re.M)) == 4)

check("--quiet prints nothing else", read("err").count("\n") == 3)

# A warning that can't be written holds up neither the jobs nor the summary, and isn't lost.
for quits in False, True:
    reader, writer = full_pipe()
    process = job(signal.SIG_DFL)
    turns = start_turns("--quiet", f"--pid={process.pid}", "echo begun", stderr=writer)
    wait_until("the command starts", lambda: "begun" in read("out"))
    if quits:
        check("quitting doesn't wait for the reader", quit_run(turns, 10) == -signal.SIGTERM)
    else:
        process.kill()
        wait_until("the summary is printed", lambda: "ended" in read("out"))
        read_until(reader, "nohup")
        check("it ends once the warning is read", turns.wait(10) == 0)
