#!/usr/bin/env python3
"""However the program is ended or suspended, the jobs that it paused run on."""
import os
import re
import resource
import signal

from harness import *

skip_unless_faults_are_real()
resource.setrlimit(resource.RLIMIT_CORE, (0, 0))  # SIGQUIT would dump core.


def await_a_pause():
    turns = start_turns(*(rival + "; true" for rival in two_rivals()))
    pids = rival_pids()
    pids += [os.getsid(pid) for pid in pids]  # Their shells.
    wait_until("a job is paused", lambda: any(map(is_paused, pids)))
    return turns, pids


# The guardian is stopped, so that it can't be what resumes them.
for number in signal.SIGINT, signal.SIGTERM, signal.SIGHUP, signal.SIGQUIT:
    turns, pids = await_a_pause()
    guardian = guardian_of(turns)
    os.kill(guardian, signal.SIGSTOP)
    os.killpg(turns.pid, number)
    code = turns.wait(30)
    all_run = all(map(is_running, pids))
    os.kill(guardian, signal.SIGCONT)
    check(f"it ends by {number.name}", code == -number)
    check(f"every job runs after {number.name}", all_run)
    check("the summary says so", len(re.findall(r"running as pid \d+", read("out"))) == 2)
    end_everything()

# The first guardian starts before the jobs do. If they inherited its pipe, that would never end.
turns, pids = await_a_pause()
turns.kill()
turns.wait(30)
wait_until("every job runs after SIGKILL", lambda: all(map(is_running, pids)), seconds=10)
end_everything()

# The next look is a minute away, but the summary knows that the second job has finished.
turns = start_turns("--window=5m", "--max-turn=1h", worker("a", 60), "exec " + worker("b", 0.2))
pid_of("a")
second_job = pid_of("b")
wait_until("the second job finishes", lambda: not is_running(second_job))
quit_run(turns)
check("the summary is up to date", re.search(r"^2 +done ", read("out"), re.M))
end_everything()

turns, pids = await_a_pause()
os.killpg(turns.pid, signal.SIGTSTP)
wait_until("Ctrl-Z suspends it", lambda: is_paused(turns.pid))
check("every job runs meanwhile", all(map(is_running, pids)))
os.killpg(turns.pid, signal.SIGCONT)
wait_until("turns go on afterward", lambda: any(map(is_paused, pids)))

first = guardian_of(turns)
os.kill(first, signal.SIGKILL)
wait_until("the guardian is replaced", lambda: guardian_of(turns) not in (None, first))
second = guardian_of(turns)
paused = [pid for pid in pids if is_paused(pid)]
wait_until("turns go on", lambda: any(is_paused(pid) for pid in pids if pid not in paused))
os.killpg(turns.pid, signal.SIGKILL)
wait_until("the guardian leaves", lambda: not is_running(second))
check("every job runs after SIGKILL", all(map(is_running, pids)))
end_everything()

# The first job has been stopped by hand, so the second has the turn, and keeps it through Ctrl-Z.
mine = start(["sleep", "120"], start_new_session=True)
mine.send_signal(signal.SIGSTOP)
wait_until("it stops", lambda: is_paused(mine.pid))
turns = start_turns("--min-turn=1m", "--max-turn=1m", f"--pid={mine.pid}", *two_rivals())
pids = [mine.pid, *rival_pids()]
stopped = lambda: list(map(is_paused, pids))
wait_until("the second job has the turn", lambda: stopped() == [True, False, True])
turns.send_signal(signal.SIGTSTP)
wait_until("Ctrl-Z suspends it", lambda: is_paused(turns.pid))
check("just what it paused runs meanwhile", stopped() == [True, False, False])
turns.send_signal(signal.SIGCONT)
wait_until("the same job has the turn", lambda: stopped() == [True, False, True], seconds=10)
check("it quits", quit_run(turns) == -signal.SIGTERM)
check("that resumes just what it paused", stopped() == [True, False, False])
