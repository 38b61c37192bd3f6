#!/usr/bin/env python3
"""Turns go on, and quitting resumes the jobs, while nobody reads the output."""
import os
import pty
import signal
import socket
import subprocess
import termios

from harness import *

skip_unless_faults_are_real()


def full_socket():
    reader, writer = (end.detach() for end in socket.socketpair())
    fill(writer)
    return reader, writer


def terminal_after_ctrl_s():
    reader, writer = pty.openpty()
    termios.tcflow(writer, termios.TCOOFF)
    return reader, writer


def await_first_turn(*options, **streams):
    first, second = two_rivals()
    turns = start_turns(*options, first, "exec " + second, **streams)
    a, b = rival_pids()
    wait_until("the first job has its turn", lambda: is_running(a) and is_paused(b))
    return turns, a, b


# The pipe fills up in mid-run, and then the only running job finishes.
reader, writer = os.pipe()
turns, a, b = await_first_turn(stderr=writer)
fill(writer)
wait_until("the second job has its turn", lambda: is_running(b) and is_paused(a), seconds=10)
os.kill(b, signal.SIGKILL)
wait_until("the first job is resumed", lambda: is_running(a), seconds=3)
read_until(reader, "running job 2, with job 1 paused\n")
end_everything()

for blocked in full_pipe, full_socket, terminal_after_ctrl_s:
    reader, writer = blocked()
    turns, a, b = await_first_turn("--min-turn=1m", "--max-turn=1m", stdout=writer, stderr=writer)
    turns.send_signal(signal.SIGINT)
    wait_until(f"quitting resumes behind a {blocked.__name__}", lambda: is_running(b), seconds=3)
    end_everything()

reader, writer = full_pipe()
check("it ends with its progress unread", start_turns("true", stderr=writer).wait(10) == 0)
check("the summary is printed", "No job was paused." in read("out"))

os.close(reader)
check("a reader may leave", start_turns("sleep 0.3", stderr=writer).wait(10) == 0)

# A damaged message gives the guardian something to warn of.
job = start(["sleep", "120"])
job.send_signal(signal.SIGSTOP)
wait_until("it stops", lambda: is_paused(job.pid))
start_time = read(f"/proc/{job.pid}/stat").split()[21]
reader, writer = full_pipe()
guardian = start([os.environ["PROGRAM"], "--be-guardian"], stdin=subprocess.PIPE, stderr=writer)
guardian.stdin.write(f"hold {job.pid} {start_time}\nhold 1".encode())
guardian.stdin.close()
wait_until("the guardian resumes before it warns", lambda: is_running(job.pid), seconds=3)
read_until(reader, "a bad message")
