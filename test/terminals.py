#!/usr/bin/env python3
"""Warns once of each --pid that leads a terminal's session, whoever owns that terminal."""
import os
import re
import shutil
import signal
import subprocess

from harness import *

write_sleeping_job()


def leaders():
    shell, _ = start_shell()
    yield shell.pid
    if shutil.which("tmux"):
        start(["tmux", "-S", "socket", "-f", "/dev/null", "-D"], stdin=subprocess.DEVNULL)
        wait_until("tmux listens", lambda: os.path.exists("socket"))
        subprocess.run(["tmux", "-S", "socket", "new", "-d", "exec sh job pane"], check=True)
        yield pid_of("pane")
    if shutil.which("script"):
        start(["script", "-qec", "exec sh job recorded", "/dev/null"], stdin=subprocess.PIPE)
        yield pid_of("recorded")


def check_warning(log, pid):
    check("there's just one line", read(log).count("\n") == 1)
    pattern = rf"--pid {pid}: .*terminal.* tmux.* pauses.* next command early.* line as a command"
    check("it names the pid, the harm and the remedy", re.search(pattern, read(log)))


for pid in leaders():
    turns = start_turns("--quiet", f"--pid={pid}")
    wait_until("the run warns", lambda: read("err"), seconds=10)
    quit_run(turns)
    check_warning("err", pid)
    check("it's still supervised", f"running as pid {pid}" in read("out"))

    turns = listen("--quiet")
    add = start_add("--quiet", f"--pid={pid}")
    wait_until("the caller warns", lambda: read("add.err"), seconds=10)
    wait_until("it's still supervised", lambda: f"running as pid {pid}" in row(1))
    os.kill(pid, signal.SIGKILL)
    check("the exit code is unchanged", add.wait(30) == 0)
    check_warning("add.err", pid)
    check("the run doesn't warn too", read("err") == "")
    quit_run(turns)
