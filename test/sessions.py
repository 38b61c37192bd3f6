#!/usr/bin/env python3
"""A --pid that leads its own session includes that whole session, unless this program is in it."""
import os
import subprocess

from harness import *

skip_unless_faults_are_real()

script = start(f"({worker('a', 60, 'b')} &); read line", shell=True, stdin=subprocess.PIPE,
               start_new_session=True)
a = pid_of("a")
turns = start_turns(f"--pid={script.pid}", worker("b", 60, "a"))
wait_until("it has attached", lambda: "job 2 is pid" in read("err"))
script.communicate()
wait_until("the worker that was left behind is paused", lambda: is_paused(a), seconds=20)
quit_run(turns)
check("the job hasn't ended", "ended" not in read("out"))
end_everything()

# The program is run by an orphan of the session, either in that session or in a new one.
os.mkfifo("go")
for prefix in "", "setsid --wait":
    orphan = f'{prefix} "$PROGRAM" --pid $$ 2> err; echo $? > new; mv new code'
    script = start(f"( (read line < go; {orphan}) &); echo > go; read line", shell=True,
                   stdin=subprocess.PIPE, start_new_session=True)
    wait_until("it's refused", lambda: os.path.exists("code"), seconds=10)
    check("it says why", read("code") == "2\n" and "runs inside it" in read("err"))
    script.communicate()
    os.remove("code")
