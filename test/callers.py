#!/usr/bin/env python3
"""An add is all or nothing whatever happens to either side, and no caller holds up the run."""
import glob
import json
import os
import random
import re
import resource
import signal
import socket
import subprocess
import threading
import time

from harness import *


def connect(first_bytes=b""):
    line = socket.socket(socket.AF_UNIX)
    line.connect("door")
    line.sendall(first_bytes)
    return line


def touching(name):
    return [f"touch {name}-1", f"touch {name}-2"]


def expect_all_or_nothing(name, summary):
    listed = len(re.findall(rf" touch {name}-\d$", summary, re.M))
    ran = lambda: len(glob.glob(f"{name}-?"))
    check(f"both of {name}'s jobs are accepted, or neither", listed in (0, 2))
    wait_until(f"{listed} of {name}'s commands run", lambda: ran() == listed, seconds=10)
    return listed == 2


# A caller gives up on a stopped run, or is killed or stopped as it waits for one.
turns = listen()
turns.send_signal(signal.SIGSTOP)
answer = call("--add", "door", *touching("late"))
check(f"it gives up: {answer}", answer.returncode == 3 and "no run" in answer.stderr)
killed, stopped = start_add(*touching("killed")), start_add(*touching("stopped"))
time.sleep(1)
killed.kill()
stopped.send_signal(signal.SIGSTOP)
time.sleep(1)
turns.send_signal(signal.SIGCONT)
wait_until("the stopped caller's jobs are accepted", lambda: row(2))
stopped.kill()
summary = call("--status", "door").stdout
check("just those are", [expect_all_or_nothing(name, summary)
                         for name in ("late", "killed", "stopped")] == [False, False, True])

# Many call at once, and some are killed at any moment.
adds = [start_add(*touching(f"crowd{n}"), log=f"crowd{n}") for n in range(30)]
for add in adds[::2]:
    time.sleep(random.uniform(0, 0.02))
    add.kill()
check("the others succeed", all(add.wait(60) == 0 for add in adds[1::2]))
wait_until("every job finishes", lambda: "as pid" not in call("--status", "door").stdout)
quit_run(turns, 10)
for n in range(30):
    expect_all_or_nothing(f"crowd{n}", read("out"))
for n in range(1, 30, 2):
    first, second = map(int, re.findall(r"job (\d+) is pid", read(f"crowd{n}.err")))
    check("each has its own numbers", second == first + 1
          and re.search(rf"^{first} +done .* touch crowd{n}-1$", read("out"), re.M))

# The run ends, by itself or at a signal, just as an add arrives.
for n in range(20):
    job = start(["sleep", "120"], start_new_session=True)
    turns = listen(f"--pid={job.pid}")
    add = start_add(*touching(f"race{n}"))
    time.sleep(n * 0.006)
    (job if n % 2 else turns).terminate()
    code = add.wait(20)
    turns.wait(20)
    is_accepted = expect_all_or_nothing(f"race{n}", read("out"))
    check("the caller knows which", code == (0 if is_accepted else 3))
time.sleep(0.5)
check("no refused command runs late", not glob.glob("late-?") and not glob.glob("killed-?"))
end_everything()

# Something that isn't a run listens there.
with socket.socket(socket.AF_UNIX) as other:
    other.bind("other")
    other.listen()
    add = start([os.environ["PROGRAM"], "--add", "other", "touch ran"], stderr=subprocess.DEVNULL)
    with other.accept()[0] as line:
        line.sendall(b'{"accepted":0}\n')
        check("it isn't believed", add.wait(10) == 3 and not os.path.exists("ran"))

# The run begins to decide before the caller gives up, so the caller stays for the verdict.
with socket.socket(socket.AF_UNIX) as slow:
    slow.bind("slow")
    slow.listen()
    add = start([os.environ["PROGRAM"], "--add", "slow", "touch slow-1"], stderr=subprocess.DEVNULL)
    with slow.accept()[0] as line:
        line.recv(65536)
        line.sendall(b'"deciding"\n')
        time.sleep(6)
        check("nothing runs before that", add.poll() is None and not os.path.exists("slow-1"))
        line.sendall(b'{"accepted":0}\n')
    check("it's carried out", add.wait(10) == 0 and os.path.exists("slow-1"))

# The caller gives up just before the run decides, and hasn't yet closed the line.
job = start(["sleep", "120"])
start_time = read(f"/proc/{job.pid}/stat").split()[21]
request = json.dumps({"add": [{"id": {"start_time": int(start_time), "pid": job.pid}}]})
turns = listen()
for gives_up in True, False:
    turns.send_signal(signal.SIGSTOP)
    wait_until("the run stops", lambda: is_paused(turns.pid))
    with connect(f"{request}\n".encode()) as line:
        if gives_up:
            line.shutdown(socket.SHUT_WR)
        turns.send_signal(signal.SIGCONT)
        replies = line.makefile()
        check("it's considered", replies.readline() == '"deciding"\n')
        check("the verdict is withheld", replies.readline() == ("" if gives_up else '{"accepted":0}\n'))
end_everything()

skip_unless_faults_are_real()


def babble():
    while turns.poll() is None:
        try:
            with connect() as line:
                while True:
                    line.sendall(b"x" * 65536)
        except OSError:
            time.sleep(0.01)


def expect_turns():
    for pid in pids * 2:
        wait_until("turns go on", lambda: is_paused(pid), seconds=20)


turns = listen(*two_rivals())
pids = rival_pids()
garbled = [b"", b"\xff\0\n", b'{"add":[{"id"', b'"status"\n', b'{"add":[]}\n', b"[" * 50000 + b"\n",
           b'{"add":[{"id":{"start_time":-1,"pid":-1}}]}\n']
lines = [connect(first_bytes) for first_bytes in garbled]
threading.Thread(target=babble, daemon=True).start()
expect_turns()
check("it still answers, and has added nothing", row(2) and not row(3))
check("it quits at once", quit_run(turns, 5) == -signal.SIGTERM and all(map(is_running, pids)))
end_everything()

# There are more silent callers than it may have open files.
few_files = lambda: resource.setrlimit(resource.RLIMIT_NOFILE, (64, 64))
with open("err", "w") as err:
    command = [os.environ["PROGRAM"], *QUICK, "--listen", "door", *two_rivals()]
    turns = start(command, stdout=err, stderr=err, preexec_fn=few_files)
pids = rival_pids()
lines = [connect() for _ in range(100)]
expect_turns()
lines.clear()
check("it answers once they've gone", row(2))
