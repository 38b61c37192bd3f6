#!/usr/bin/env python3
"""When an added job gets its turn, among jobs that really fault."""
import os
import signal
import time

from harness import *

skip_unless_faults_are_real()

# While jobs take turns, it runs nothing until the next rotation.
turns = listen("--min-turn=1m", "--max-turn=1m", *two_rivals())
wait_until("they take turns", lambda: "running job 1, with job 2 paused" in read("err"))
add = start_add("touch ran")
wait_until("it's paused", lambda: "paused as pid" in row(3))
os.kill(pid_of("a"), signal.SIGSTOP)  # It's then idle, and gives up its turn.
wait_until("job 2 has its turn", lambda: "running job 2, with jobs 1 and 3 paused" in read("err"))
check("it hasn't run yet", not os.path.exists("ran"))
os.kill(pid_of("b"), signal.SIGKILL)
check("then it does", add.wait(30) == 0 and os.path.exists("ran"))
end_everything()

# A job's own add is a job of its own, which runs while the one that it came from is paused.
inner = f"'{os.environ['PROGRAM']}' --add door \"exec {worker('c', 60, 'a')}\""
outer = f"({until_there_is('go')}; {inner}) & " + worker("a", 60, "b", "c")
turns = listen(outer, worker("b", 60, "a"))
wait_until("they take turns", lambda: "running job 1, with job 2 paused" in read("err"))
touch("go")
a, c = pid_of("a"), pid_of("c")
wait_until("it runs without the first job", lambda: is_running(c) and is_paused(a))
os.kill(c, signal.SIGKILL)
wait_until("its result is known", lambda: "killed by signal 9" in row(3))
end_everything()

# It joins a lone job, and is found to conflict. The run's end resumes it.
for number in signal.SIGTERM, signal.SIGKILL:
    turns = listen("--max-turn=1m", worker("a", 60, "b"))
    add = start_add("exec " + worker("b", 60, "a"))
    wait_until("it conflicts", lambda: "jobs 1 and 2 push each other out of memory" in read("err"))
    wait_until("it's paused", lambda: "paused as pid" in row(2))
    turns.send_signal(number)
    wait_until("the caller warns", lambda: "no longer supervised" in read("add.err"))
    wait_until("it's resumed", lambda: is_running(pid_of("b")))
    check("the caller waits on", add.poll() is None)
    os.kill(pid_of("b"), signal.SIGKILL)
    check("and gets the result", add.wait(10) == 1)
    end_everything()

# Jobs that arrive faster than a group can be judged don't hide its thrashing, and all finish.
turns = listen(*two_rivals())
adds = []
while "push each other out of memory" not in read("err"):
    check("the thrashing is noticed", len(adds) < 100)
    adds.append(start_add("sleep 0.05"))
    time.sleep(0.15)
for name in "a", "b":
    os.kill(pid_of(name), signal.SIGSTOP)  # They then give up their turns.
check("every add finishes", all(add.wait(90) == 0 for add in adds))
check("the run has them all", " done " in row(len(adds) + 2))
