#!/usr/bin/env python3
"""What --listen does with its path, and what --status shows."""
import os
import signal
import socket
import stat
import time

from harness import *


def identity(path):
    """This leaves out the time of access, which even a connection changes."""
    if os.path.lexists(path):
        found = os.lstat(path)
        return found.st_ino, found.st_mode, found.st_size, found.st_ctime_ns


def refused(path, word):
    before = identity(path)
    answer = call("--listen", path, "touch ran")
    check(f"{path} is refused: {answer}", answer.returncode == 2 and not os.path.exists("ran"))
    check(f"it says why: {answer}", path in answer.stderr and word in answer.stderr)
    check(f"{path} is unchanged", before == identity(path))


def expect_no_run():
    answer = call("--status", "door")
    check(f"there's no run: {answer}", (answer.returncode, answer.stdout) == (3, ""))
    check("it says so", "no run" in answer.stderr)


expect_no_run()

# A run that began with no jobs stays, and has its path even while it's stopped.
turns = listen()
check("only its user can connect", stat.S_IMODE(os.stat("door").st_mode) == 0o600)
refused("door", "already")
turns.send_signal(signal.SIGSTOP)
refused("door", "already")
began = time.monotonic()
expect_no_run()
check("a stopped run is given 5 seconds", 5 <= time.monotonic() - began < 8)
turns.send_signal(signal.SIGCONT)
check("it answers again", "No job was paused." in call("--status", "door").stdout)

turns.kill()
turns.wait(10)
expect_no_run()

write("notes", "keep")
os.mkdir("folder")
os.mkfifo("pipe")
os.symlink("door", "link")
os.symlink("nothing", "dangling")
socket.socket(socket.AF_UNIX).bind("foreign")
os.chmod("foreign", 0o755)
for path in "notes", "folder", "pipe", "link", "dangling", "foreign":
    refused(path, "something else")
for path in "nothing/door", "notes/door", "x" * 200:
    refused(path, "")

answer = call("--listen", "door", "umask", umask=0o027)
check("what the killed run left is replaced", answer.returncode == 0)
check("a job keeps the user's umask", answer.stdout.startswith("0027\n"))
check("the path is removed at the end", not os.path.lexists("door"))

check("a --pid is refused", call("--listen", "door", "--pid", "1").returncode == 2)
check("that leaves nothing", not os.path.lexists("door"))

first = listen()
os.remove("door")
second = listen()
check("it ends when told to", quit_run(first, 10) == -signal.SIGTERM)
check("another run's path is left alone", call("--status", "door").returncode == 0)
quit_run(second, 10)
check("quitting removes the path", not os.path.lexists("door"))

skip_unless_faults_are_real()
turns = listen("--min-turn=1m", "--max-turn=1m", *two_rivals(), "true")
wait_until("the second job is paused", lambda: "paused as pid" in row(2))
check("the others are shown", "running as pid" in row(1) and " done " in row(3))
quit_run(turns, 10)
check("in the end none is paused", read("out").count("running as pid") == 2)
