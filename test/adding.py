#!/usr/bin/env python3
"""Adds commands to a run, and checks what they get, and what's said of them."""
import os
import re
import signal
import time

from harness import *

answer = call("--add", "nowhere", "echo ran")
check(f"there's no run: {answer}", (answer.returncode, answer.stdout) == (3, ""))
check("it says so", "no run" in answer.stderr)

turns = listen(f"{note_pid('a')}; {until_there_is('end')}")
os.mkdir("books")
answer = call("--add", "../door", 'echo $BOOK; basename "$(pwd -P)"; exit 7', cwd="books",
              env={**os.environ, "BOOK": "owl"})
check(f"it's the caller's command: {answer}", (answer.returncode, answer.stdout) == (1, "owl\nbooks\n"))
check("the caller reports it", re.fullmatch(r"turns: \S+ job 2 is pid \d+: .*\n", answer.stderr))
check("the run has its result", "exit code 7" in row(2) and "running as pid" in row(1))

answer = call("--add", "door", "--quiet", "true", "true")
check(f"it's quiet: {answer}", (answer.returncode, answer.stdout, answer.stderr) == (0, "", ""))
check("a signal is a failure", call("--add", "door", "true", "kill -9 $$").returncode == 1)
check("the run has that too", " done " in row(5) and "killed by signal 9" in row(6))

# It has no input, but any extra descriptors, and lasts as long as its background work.
with open("third", "w") as third:
    command = f'cat; echo "$0 $#" > /dev/fd/{third.fileno()}; (sleep 0.5; touch late) &'
    answer = call("--add", "door", command, input="typed\n", pass_fds=[third.fileno()])
check(f"it's like any other: {answer}", (answer.stdout, read("third")) == ("", "/bin/sh 0\n"))
check("the caller waited", os.path.exists("late"))

for word, pid in ("already", pid_of("a")), ("runs inside", turns.pid):
    answer = call("--add", "door", f"--pid={pid}", "touch ran")
    check(f"it's refused: {answer}", answer.returncode == 2 and word in answer.stderr)
check("a refusal starts nothing", not row(8) and not os.path.exists("ran"))

# The last job to finish is an added one.
add = start_add(until_there_is("last") + "; exit 3")
wait_until("it's added", lambda: row(8))
touch("end")
wait_until("the first job is done", lambda: " done " in row(1))
touch("last")
check("only the caller fails", (turns.wait(10), add.wait(10)) == (0, 1))
check("it was supervised to the end", "no longer" not in read("add.err"))
check("the summary has it", re.search(r"^8 +exit code 3 .* until test", read("out"), re.M))
check("the run reported it", "job 8 is pid" in read("err") and not os.path.lexists("door"))
os.remove("end")

# A run that began with no jobs takes a pid and a job's own add, and outlives them.
turns = listen()
other = start(["sh", "-c", until_there_is("inner")], start_new_session=True)
inner = "echo inner; touch inner; sleep 0.5; exit 4"
answer = call("--add", "door", f"'{os.environ['PROGRAM']}' --add door '{inner}'", f"--pid={other.pid}")
check(f"the pid is first: {answer}", f"job 1 is pid {other.pid}" in answer.stderr)
check("the inner job ran", (answer.returncode, answer.stdout) == (1, "inner\n"))
check("each is a job", " ended " in row(1) and "exit code 1" in row(2) and "exit code 4" in row(3))

for job, number in (4, signal.SIGINT), (5, signal.SIGKILL):
    add = start_add(f"touch begun; {until_there_is('end')}; touch finished", start_new_session=True)
    wait_until("it begins", lambda: os.path.exists("begun"))
    os.killpg(add.pid, number)
    check("the caller ends", add.wait(10) == -number)
    time.sleep(0.3)
    check("its job stays in the run", "running as pid" in row(job))
    touch("end")
    wait_until("it finishes", lambda: os.path.exists("finished") and "as pid" not in row(job))
    for name in "begun", "end", "finished":
        os.remove(name)

check("the run stays", turns.poll() is None)
check("until it's told to quit", quit_run(turns, 10) == -signal.SIGTERM and inner in read("out"))
