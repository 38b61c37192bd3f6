# Reviews

## 2027-01-08, of 20c45ac
Tried on the built program, with real processes and real major faults, but with no shortage of memory:
- Odd input: bytes that aren't UTF-8, control characters, empty commands, huge times and pids, odd
  paths, closed and full outputs, a deleted folder, `nohup`, and an ignored SIGCHLD.
- 1,500 commands in a run and in an add, with 1,024 descriptors. Jobs that fork without rest. 400 pairs
  of `--listen` at once on one path, half of them over a dead run's socket.
- 140 random adds, plain and urgent, under `strace`, `script`, `bash -m`, `flock`, `timeout`, another
  `turns` and another `--add`, while the run was stopped, quit or killed. Each command ran once and
  gave the right exit code, and nothing was left paused.

Options are the defaults unless they're given. Bugs 1 to 4 touch SPEC.md's or the ticket's main rules.

### Bugs, worst first
**1. A slow warmup after a resume in the middle of a turn proves a conflict.** Save this as refill.py,
in a folder on a disk. It takes 20s to fetch its pages, at the start and after each resume, and pays no
heed to other jobs.

    import mmap, os, signal, time
    f = os.open("pages", os.O_RDWR | os.O_CREAT); os.write(f, bytes(4000 * 4096)); os.fsync(f)
    m = mmap.mmap(f, 0, prot=mmap.PROT_READ); m.madvise(mmap.MADV_RANDOM)
    def lose(*_):
        global have
        m.madvise(mmap.MADV_DONTNEED); os.posix_fadvise(f, 0, 0, os.POSIX_FADV_DONTNEED); have = 0
    lose(); signal.signal(signal.SIGCONT, lose); end = time.time() + 100
    while time.time() < end:
        if have < 4000: m[have * 4096]; have += 1; time.sleep(0.005)
        else: sum(range(100_000))

- Input: `turns 'exec python3 refill.py' "timeout 95 sh -c 'while :; do :; done'"`. At 35s, send job 1
  SIGSTOP, and 3s later SIGCONT. Its memory then grows steadily, by one page for each fault.
- Right: nothing is paused. Faults are warmup "while the group's memory keeps growing with them"
  (README.md, step 2), and never prove a conflict, "whoever resumed it" (NOTES.md, rules 3 and 6).
- Seen: the first 20s of fetching counted as warmup, and at 27s the jobs "run well together". The second
  didn't: job 2 was paused at 48s, and at 65s "jobs 1 and 2 push each other out of memory". The summary
  had "0.6 times as fast".

**2. Idle jobs hide the thrashing of the others.** Make mild.py from test/worker.py, by adding the line
`sum(range(350_000))` under `elif any(is_running(rival) ...):`. Beside its rival, each then gets 19% of a
processor. (Adjust the number to get that.)
- Input: `turns 'python3 mild.py a 20 b; touch a.done' 'python3 mild.py b 20 a'`, with and without four
  more jobs of `'until test -e a.done; do sleep 1; done'`.
- Right: jobs 1 and 2 are kept apart both times, since they thrash just as badly (SPEC.md). A day's run
  may well have jobs that are waiting, as for an upload or for their own `--add`.
- Seen: without the idle jobs, 38% useful CPU and 314 faults/s were found to be a conflict, and the run
  took 46s. With them, 38% and 317 faults/s were "jobs 1, 2, 3, 4, 5 and 6 run well together". No job
  was paused, and the run took 105s.

**3. An urgent job that's added at the very end of a turn misses the next one.**
- Input: `turns --listen door --min-turn 12500ms --max-turn 1m`, with three workers that are all rivals,
  as in test/urgent.py. 12.65s after "running job 2", `--status` shows job 2 running and job 3 paused.
  Then run `turns --add door --next 'echo thumbnail'`.
- Right: job 4 "takes the turn after the current one, ahead of the jobs that are waiting" (TICKET.md).
- Seen: job 4 was accepted, and then job 3 had a whole turn ahead of it. That could be 15 minutes. The
  add has to come in about the last second of a turn, so it's rare.

      [1m02s] job 4 is pid 2648: echo thumbnail
      [1m02s] running job 3, with jobs 1, 2 and 4 paused
      [1m15s] running job 4, with jobs 1, 2 and 3 paused

**4. A command that detaches its work is called done, and the work is never supervised.**
- Input: `turns 'setsid -f python3 worker.py a 60 b' 'python3 worker.py b 60 a'`, with the times of the
  README's demo. Or `turns --add door 'setsid -f sleep 2'`.
- Right: "A job includes all the processes that it starts" (README.md), and has finished when its last
  one has, "including any that it left in the background" (NOTES.md). README.md names such a gap only
  for a `--pid` that doesn't lead its session.
- Seen: job 1 was "done" at 0.0s. The two workers thrashed on, with no pause and no warning. The add
  exited with 0 after 0.1s, so `&& echo 'ready to upload'` would come too soon.

**5. Jobs stay paused while a debugger has `turns` stopped.**
- Input: while two rivals take turns, `gdb -batch -p PID -ex 'shell sleep 8'`, with the pid of `turns`.
- Right: "While `turns` is stopped, by Ctrl-Z or any other way, they all run" (README.md).
- Seen: 7s later, one job was still paused.

**6. `--listen` refuses a path that begins with `@`.**
- Input: `turns --listen @abc true`.
- Right: it listens there, as it does for `./@abc`.
- Seen: it exits with 2, and tells the user to add the path to `may listen on` in package.stet.

### Known gaps that could hurt, for the owner to decide
README.md or NOTES.md names each of these, and each was seen.
- Leaving the shell of a paused `--pid` job killed the job, even after `disown`. It's warned of.
- Pausing the foreground command of `worker; touch uploaded` ran the second command before the first had
  finished. It's warned of.
- A `--pid` script that ended by starting its worker in the background was called "ended", and the
  worker ran on unsupervised. There's no warning.
- While a group can't be judged, as when a job keeps reading in new pages, a second add waits for two
  whole `--max-turn`s, even with `--next` and with nothing thrashing. That's 30 minutes by default. It
  was 7.6s with `--max-turn 4s`.
- A `turns` that's a job of another `turns` doesn't notice the outer one's resumes. It took the warmup
  after one for a conflict, and kept two friendly jobs apart.
- A job that thrashes while it's being stopped and resumed, as under `cpulimit`, is said to "run well".
- A job under `script` whose worker was killed during a pause was still waiting several turns later.
- A paused job that's then stopped by hand is resumed at its next turn.
- Killing both `turns` and its guardian leaves the paused jobs paused.

### What's called proved
Two slips were made in a copy of src/turn.stet. With both, `stet prove` passed, and the tests caught
each. README.md now calls these only tested:
- A turn ends once it has had its time, without waiting for its group to be judged.
- The most memory that the group has held is taken to be huge, so that no warmup outlasts `--warmup`.
