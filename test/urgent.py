#!/usr/bin/env python3
"""When a job that's added with --next gets its turn, among jobs that really fault."""
import os
import re
import signal
import time

from harness import *

answer = call("--next", "echo ran")
check(f"it needs --add: {answer}", (answer.returncode, answer.stdout) == (2, "") and "--next" in answer.stderr)
answer = call("--add", "door", "--next", "echo ran")
check(f"and a run: {answer}", (answer.returncode, answer.stdout) == (3, "") and "no run" in answer.stderr)

# While nobody is taking turns, it joins the running group.
listen(until_there_is("end"))
answer = call("--add", "door", "--next", "--quiet", "echo ran; exit 4")
check(f"it's like any add: {answer}", (answer.returncode, answer.stdout, answer.stderr) == (1, "ran\n", ""))
check("nothing was paused", "paused" not in read("err"))
check("--status doesn't take it", call("--status", "door", "--next").returncode == 2)
touch("end")
end_everything()

skip_unless_faults_are_real()


def turns():
    """Who has had the turn so far, with others paused."""
    groups = re.findall(r"running jobs? (.*), with .* paused", read("err"))
    return [[int(job) for job in re.findall(r"\d+", group)] for group in groups]


def first_turns(count):
    wait_until(f"there are {count} turns", lambda: len(turns()) >= count)
    return turns()[:count]


def rival(job):
    return worker(job, 60, *(other for other in "1234" if other != str(job)))


def three_rivals():
    """Job 1 has the turn, and jobs 2 and 3 are waiting."""
    end_everything()
    listen("--min-turn=2m", "--max-turn=2m", rival(1), rival(2), rival(3))
    wait_until("they take turns", lambda: turns() == [[1]])


def add(last, *arguments):
    caller = start_add(*arguments, log=f"add{last}")
    wait_until(f"job {last} is paused", lambda: "paused as pid" in row(last))
    return caller


def end_turn(job):
    """Waits for this job's turn, and stops it. It's then idle, and gives that up."""
    wait_until(f"job {job} has the turn", lambda: turns()[-1] == [job])
    count, pid = len(turns()), pid_of(job)
    wait_until(f"job {job} is resumed", lambda: is_running(pid))
    os.kill(pid, signal.SIGSTOP)
    wait_until(f"job {job}'s turn ends", lambda: len(turns()) > count)


three_rivals()
caller = add(4, "--next", "touch ran")
time.sleep(1.5)
check("it waits for the current turn to end", turns() == [[1]] and not os.path.exists("ran"))
end_turn(1)
check("it then runs", caller.wait(10) == 0 and os.path.exists("ran"))
check("ahead of the others", first_turns(3) == [[1], [4], [2]])

three_rivals()
add(4, "--next", rival(4))
for job in 1, 4, 2, 3:
    end_turn(job)
order = first_turns(5)
check("after its turn it's like any other", order[:4] == [[1], [4], [2], [3]] and 1 in order[4])

three_rivals()
idle = start(["sleep", "120"], start_new_session=True)
add(4, "touch ordinary")
add(6, "--next", "sleep 0.1", f"--pid={idle.pid}")
add(7, "--next", "sleep 0.1")
for job in 1, 2:
    end_turn(job)
check("they go by their numbers", first_turns(6) == [[1], [5], [6], [7], [2], [3]])
check("an ordinary newcomer waits as before", not os.path.exists("ordinary"))

three_rivals()
for job in 1, 2:
    end_turn(job)
add(4, "--next", "sleep 0.1")
end_turn(3)
order = first_turns(5)
check("it goes before the next rotation", order[:4] == [[1], [2], [3], [4]] and 1 in order[4])

# Several callers at once, each with two jobs.
three_rivals()
callers = [start_add("--next", "sleep 0.1", "sleep 0.1", log=f"crowd{n}") for n in range(5)]
wait_until("all are added", lambda: row(13))
end_turn(1)
check("each job has a turn", first_turns(12) == [[job] for job in (1, *range(4, 14), 2)])
check("each caller succeeds", all(caller.wait(10) == 0 for caller in callers))

# Each urgent job is added during the turn of the one before.
three_rivals()
for job in range(4, 9):
    add(job, "--next", f"UNTIL=end{job} " + worker(job, 0))
    if job == 4:
        end_turn(1)
    else:
        touch(f"end{job - 1}")
    first_turns(job - 2)
touch("end8")
end_turn(2)
check("the others aren't kept out", first_turns(8) == [[1], [4], [5], [6], [7], [2], [8], [3]])

three_rivals()
caller = add(503, "--next", "--quiet", *(f"echo {n}" for n in range(500)))
end_turn(1)
check("hundreds go in one stretch", caller.wait(90) == 0 and first_turns(502)[-1] == [2])
check("and in order", read("add503.out").split() == [str(n) for n in range(500)])
