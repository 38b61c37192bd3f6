#!/usr/bin/env python3
"""Warns at the start of each --pid that's a shell's foreground command, and of no other."""
import os
import re
import signal

from harness import *

shell, keyboard = start_shell()

write("job", note_pid("$1") + '; [ -z "$2" ] || sh job $2; exec sleep 120')
os.write(keyboard, b"sh job behind & sh job first child; sh job second\n")
behind, first, child = pid_of("behind"), pid_of("first"), pid_of("child")

for options in [], ["--quiet"]:
    turns = start_turns(*options, *(f"--pid={pid}" for pid in (shell.pid, behind, first, child)))
    wait_until("it warns", lambda: "foreground" in read("err"), seconds=10)
    quit_run(turns)
    lines = [line for line in read("err").splitlines() if "foreground" in line]
    check("there's one such line", len(lines) == 1)
    pattern = rf"--pid {first}: .*foreground command.* next command .*first pause.* {shell.pid} "
    check("it names the command, and the shell to use instead", re.search(pattern, lines[0]))
    check("it still warns of leaving the shell", f"--pid {first}: leaving" in read("err"))
    check("all are supervised", read("out").count("running as pid") == 4)

turns = start_turns("--quiet", f"--pid={first}")
wait_until("it warns", lambda: "foreground" in read("err"), seconds=10)
os.killpg(first, signal.SIGKILL)
pid_of("second")
check("the exit code is unchanged", turns.wait(30) == 0)
