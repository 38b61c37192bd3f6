"""A job that has real major faults, on a machine that isn't short of memory.

    worker.py NAME CPU_SECONDS [RIVAL...]

It computes over a mapped file, and drops the file's pages whenever a rival has just run, as the
kernel would if they didn't both fit. So beside a rival it mostly waits for the disk. If WARMUP is set,
it also spends that many seconds after each resume on fetching pages, which stay unless STAYS is 0.
PAGES is the size of the file, of which it fetches 8 pages at a time, and drops all after the last.
If UNTIL is set, it works on past CPU_SECONDS until there's a file of that name.
"""
import itertools
import mmap
import os
import resource
import signal
import sys
import time

PAGES = int(os.environ.get("PAGES", 8))
WARMUP = float(os.environ.get("WARMUP", 0))
STAYS = os.environ.get("STAYS") != "0"
UNTIL = os.environ.get("UNTIL")

name, cpu_seconds, *rivals = sys.argv[1:]
file = os.open(f"{name}.pages", os.O_RDWR | os.O_CREAT)
os.write(file, os.urandom(PAGES * mmap.PAGESIZE))
os.fsync(file)
pages = mmap.mmap(file, 0, prot=mmap.PROT_READ)
pages.madvise(mmap.MADV_RANDOM)
batches = itertools.cycle(range(0, PAGES, 8))


def is_running(rival):
    try:
        with open(f"{rival}.pid") as pid, open(f"/proc/{pid.read()}/stat") as stat:
            return stat.read().rpartition(")")[2].split()[0] in "RSD"
    except OSError:
        return False


def is_done():
    has_worked = resource.getrusage(resource.RUSAGE_SELF).ru_utime >= float(cpu_seconds)
    return has_worked and (UNTIL is None or os.path.exists(UNTIL))


def fetch_pages():
    first = next(batches)
    if first == 0:
        pages.madvise(mmap.MADV_DONTNEED)
        os.posix_fadvise(file, 0, 0, os.POSIX_FADV_DONTNEED)
    sum(pages[page * mmap.PAGESIZE] for page in range(first, first + 8))
    time.sleep(0.04)  # An old disk would have taken this long.


resumes, kept = [], []
signal.signal(signal.SIGCONT, lambda *_: resumes.append(time.monotonic()))

with open(f"{name}.new", "w") as out:
    out.write(str(os.getpid()))
os.rename(f"{name}.new", f"{name}.pid")

# The deadline ends a worker that a failed test has left behind.
deadline = time.monotonic() + 120
while not is_done():
    if time.monotonic() > deadline:
        sys.exit(1)
    if resumes and time.monotonic() < resumes[-1] + WARMUP:
        fetch_pages()
        if STAYS:
            kept.append(b"x" * 64 * mmap.PAGESIZE)
    elif any(is_running(rival) for rival in rivals):
        fetch_pages()
    else:
        sum(range(100_000))
