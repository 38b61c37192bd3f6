"""Helpers for the scripts that run the built program on real processes."""
import atexit
import fcntl
import glob
import os
import pty
import re
import select
import signal
import subprocess
import sys
import termios
import time

FOLDER = os.path.dirname(os.path.abspath(__file__))
QUICK = "--warmup 300ms --window 500ms --min-turn 1s --max-turn 2s".split()
started = []


def python(script):
    """A command that runs one of the jobs in this folder."""
    return f"'{sys.executable}' '{os.path.join(FOLDER, script)}'"


def worker(name, cpu_seconds, *rivals):
    return f"{python('worker.py')} {name} {cpu_seconds} {' '.join(rivals)}".strip()


def two_rivals():
    """Two commands that thrash beside each other. Their workers are called a and b."""
    return worker("a", 60, "b"), worker("b", 60, "a")


def note_pid(name, pid="$$"):
    """A command that writes the file for pid_of(name), which is never seen half written."""
    return f"echo {pid} > {name}.new; mv {name}.new {name}.pid"


def until_there_is(name):
    """A command that waits for a file. It gives up if a failed test leaves it behind."""
    return f"n=0; until test -e {name} || test $((n += 1)) -gt 2400; do sleep 0.05; done"


def touch(name):
    open(name, "w").close()


def write(path, text):
    with open(path, "w") as file:
        file.write(text)


def write_sleeping_job():
    """After this, `sh job NAME` notes its pid and sleeps."""
    write("job", f"{note_pid('$1')}; exec sleep 120")


def start(command, **options):
    started.append(subprocess.Popen(command, **options))
    return started[-1]


def start_shell(command=("bash", "--norc", "+o", "history", "-i")):
    """Returns a shell that leads a new terminal's session, and that terminal's keyboard."""
    def take_terminal():
        restore_signals()
        fcntl.ioctl(0, termios.TIOCSCTTY, 0)

    keyboard, terminal = pty.openpty()
    shell = start(command, stdin=terminal, stdout=terminal, stderr=terminal,
                  start_new_session=True, preexec_fn=take_terminal)
    return shell, keyboard


def start_turns(*arguments, stdout=None, stderr=None):
    """By default it writes to the files `out` and `err`, since jobs may keep a pipe open."""
    with open("out", "w") as out, open("err", "w") as err:
        command = [os.environ["PROGRAM"], *QUICK, *arguments]
        return start(command, stdout=stdout or out, stderr=stderr or err, start_new_session=True,
                     preexec_fn=restore_signals)


def quit_run(turns, seconds=30):
    """Returns its exit code."""
    turns.terminate()
    return turns.wait(seconds)


def quit_and_end(turns):
    quit_run(turns)
    end_everything()


def call(*arguments, **options):
    command = [os.environ["PROGRAM"], *arguments]
    return subprocess.run(command, capture_output=True, text=True, timeout=20, **options)


def listen(*arguments):
    turns = start_turns("--listen", "door", *arguments)
    wait_until("it listens", lambda: call("--status", "door").returncode == 0)
    return turns


def start_add(*arguments, log="add", **options):
    with open(f"{log}.out", "w") as out, open(f"{log}.err", "w") as err:
        command = [os.environ["PROGRAM"], "--add", "door", *arguments]
        return start(command, stdout=out, stderr=err, preexec_fn=restore_signals, **options)


def guardian_of(turns):
    for entry in filter(str.isdigit, os.listdir("/proc")):
        try:
            is_child = f"\nPPid:\t{turns.pid}\n" in read(f"/proc/{entry}/status")
            if is_child and "--be-guardian" in read(f"/proc/{entry}/cmdline"):
                return int(entry)
        except OSError:
            pass


def row(job):
    """The job's line in the summary so far, if it has one."""
    return "".join(re.findall(rf"^{job} (?!turn).*", call("--status", "door").stdout, re.M))


def restore_signals():
    for number in signal.SIGINT, signal.SIGHUP, signal.SIGQUIT:
        signal.signal(number, signal.SIG_DFL)


def read(path):
    with open(path) as file:
        return file.read()


def fill(writer):
    os.set_blocking(writer, False)
    try:
        while True:
            os.write(writer, b"\n")
    except BlockingIOError:
        os.set_blocking(writer, True)


def full_pipe():
    reader, writer = os.pipe()
    fill(writer)
    return reader, writer


def read_until(reader, text):
    seen = b""
    while text.encode() not in seen:
        check(f"{text!r} is written", select.select([reader], [], [], 10)[0])
        seen += os.read(reader, 65536)


def pid_of(name):
    wait_until(f"{name} starts", lambda: os.path.exists(f"{name}.pid"))
    return int(read(f"{name}.pid"))


def rival_pids():
    return [pid_of("a"), pid_of("b")]


def state(pid):
    try:
        return read(f"/proc/{pid}/stat").rpartition(")")[2].split()[0]
    except OSError:
        return "gone"


def is_paused(pid):
    return state(pid) == "T"


def is_running(pid):
    return state(pid) in ("R", "S", "D")


def check(what, holds):
    if not holds:
        printed = "".join(read(path) for path in ("err", "out") if os.path.exists(path))
        sys.exit(f"expected that {what}\n{printed}")


def wait_until(what, holds, seconds=40):
    deadline = time.monotonic() + seconds
    while not holds():
        check(what, time.monotonic() < deadline)
        time.sleep(0.01)


@atexit.register
def end_everything():
    for process in started:
        process.kill()
        process.wait()
    for path in glob.glob("*.pid"):
        pid = int(read(path))
        try:
            if os.readlink(f"/proc/{pid}/cwd") == os.getcwd():
                os.kill(pid, signal.SIGKILL)
        except OSError:
            pass
        os.remove(path)


def skip_unless_faults_are_real():
    """A folder that's kept in memory, as /tmp may be, can't give a major fault."""
    kind = subprocess.check_output(["stat", "-f", "-c", "%T", "."], text=True).strip()
    if kind in ("tmpfs", "ramfs"):
        with open(os.environ["SKIP_FILE"], "w") as file:
            file.write(f"this folder is on {kind}, which has no major faults")
        sys.exit(0)
