#!/usr/bin/env python3
"""The longest command line, a thousand commands in one add, and a hundred callers at once."""
import re

from harness import *

turns = listen("--quiet", "--window=1s")
check("a thousand are added", call("--add", "door", "--quiet", *["true"] * 1000).returncode == 0)

adds = [start_add("--quiet", f"exit {n % 2}") for n in range(100)]
check("each caller gets its own result", [add.wait(90) for add in adds] == [0, 1] * 50)

# Each of these bytes takes six in a message.
longest = [": " + "\x01" * 130_000] * 14
check("2 MB is added", call("--add", "door", "--quiet", *longest).returncode == 0)

summary = call("--status", "door").stdout
check("all are listed", len(re.findall(r"^\d+ +done ", summary, re.M)) == 1000 + 50 + 14)
check("with their results", len(re.findall(r"^\d+ +exit code 1 ", summary, re.M)) == 50)
