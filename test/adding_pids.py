#!/usr/bin/env python3
"""Adds processes that are already running to a run."""
import os
import re
import signal
import time

from harness import *


def sleeper(**options):
    return start(["sleep", "120"], preexec_fn=restore_signals, **options)


def refused(word, *pids):
    answer = call("--add", "door", *(f"--pid={pid}" for pid in pids))
    check(f"{pids} is refused: {answer}", answer.returncode == 2 and word in answer.stderr)
    check("with no other message", answer.stderr.count("\n") == 1)


# The looks are a minute apart, but an add doesn't wait for one.
first, free = sleeper(start_new_session=True), sleeper()
turns = listen("--window=5m", "--max-turn=1h", f"--pid={first.pid}")
refused("already", free.pid, first.pid)
refused("runs inside", free.pid, turns.pid)
refused("runs inside", guardian_of(turns))
refused("runs inside", os.getpid())
refused("named twice", free.pid, free.pid)
refused("no such process", 1 << 30)
check("a refusal adds nothing", not row(2))

add = start_add(f"--pid={free.pid}")
wait_until("the caller warns", lambda: "nohup" in read("add.err"))
for log in "err", "add.err":
    wait_until("both report it", lambda: f"job 2 is pid {free.pid}: sleep\n" in read(log))
check("the run doesn't warn", "nohup" not in read("err"))
wait_until("it joins the group", lambda: "running as pid" in row(2))

later = sleeper(start_new_session=True)
quiet = start_add("--quiet", f"--pid={later.pid}", log="quiet")
wait_until("a later add waits for the judgment", lambda: "paused as pid" in row(3))
wait_until("it's really paused", lambda: is_paused(later.pid) and is_running(free.pid))

# The callers' jobs finish as the run does, and it isn't taken for a run that has quit.
for process in later, free, first:
    process.kill()
check("all end", [process.wait(10) for process in (turns, add, quiet)] == [0, 0, 0])
check("--quiet prints nothing", read("quiet.err") == "" and read("quiet.out") == "")
check("the jobs were supervised to the end", "no longer" not in read("add.err"))
check("the summary lists them", len(re.findall(r"^\d +ended ", read("out"), re.M)) == 3)
check("it owns up to the pause", "No jobs had to take turns." in read("out"))

# Only the run has seen that the sleep belongs to the job.
for number in signal.SIGTERM, signal.SIGKILL:
    turns = listen()
    parent = start(["sh", "-c", f"{until_there_is('go')}; sleep 120 & {note_pid('a', '$!')}; sleep 1"])
    add = start_add("--quiet", f"--pid={parent.pid}")
    wait_until("it's added", lambda: row(1))
    touch("go")
    orphan = pid_of("a")
    parent.wait(10)
    turns.send_signal(number)
    wait_until("the caller warns", lambda: "no longer supervised" in read("add.err"))
    time.sleep(0.6)
    check("it waits on", add.poll() is None)
    os.kill(orphan, signal.SIGKILL)
    check("until the job has finished", add.wait(10) == 0)
    end_everything()
    os.remove("go")
