"""Reads a file for 1.5s, keeping every page, and then computes for a second. It has no rival."""
import mmap
import os
import time

PAGES = 1500

file = os.open("scan", os.O_RDWR | os.O_CREAT)
os.write(file, bytes(PAGES * mmap.PAGESIZE))
os.fsync(file)
os.posix_fadvise(file, 0, 0, os.POSIX_FADV_DONTNEED)
pages = mmap.mmap(file, 0, prot=mmap.PROT_READ)
pages.madvise(mmap.MADV_RANDOM)
for first in range(0, PAGES, 10):
    sum(pages[page * mmap.PAGESIZE] for page in range(first, first + 10))
    time.sleep(0.009)

end = time.monotonic() + 1
while time.monotonic() < end:
    sum(range(100_000))
