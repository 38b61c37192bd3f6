"""Fetches its pages for 1.5s, and then computes. It has no rival.

At SIGTSTP it loses them all and stops, so it has to fetch them again once it's resumed.
"""
import mmap
import os
import signal
import time

PAGES = 1500

file = os.open("pages", os.O_RDWR | os.O_CREAT)
os.write(file, bytes(PAGES * mmap.PAGESIZE))
os.fsync(file)
pages = mmap.mmap(file, 0, prot=mmap.PROT_READ)
pages.madvise(mmap.MADV_RANDOM)
missing = []


def lose_pages():
    pages.madvise(mmap.MADV_DONTNEED)
    os.posix_fadvise(file, 0, 0, os.POSIX_FADV_DONTNEED)
    missing[:] = range(0, PAGES, 10)


def stop(*_):
    lose_pages()
    os.kill(os.getpid(), signal.SIGSTOP)


lose_pages()
signal.signal(signal.SIGTSTP, stop)
deadline = time.monotonic() + 120
while time.monotonic() < deadline:
    if missing:
        first = missing.pop(0)
        sum(pages[page * mmap.PAGESIZE] for page in range(first, first + 10))
        time.sleep(0.009)
    else:
        sum(range(100_000))
