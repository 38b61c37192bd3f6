# Reviews

## 2027-01-08, of 20c45ac
Tried on the built program, with real processes and real major faults, but with no shortage of memory:
- Odd input: bytes that aren't UTF-8, control characters, empty commands, huge times and pids, odd
  paths, closed and full outputs, a deleted folder, `nohup`, and an ignored SIGCHLD.
- 1,500 commands in a run and in an add, with 1,024 descriptors. Jobs that fork without rest. 400 pairs
  of `--listen` at once on one path, half of them over a dead run's socket.
- 140 random adds, plain and urgent, under `strace`, `script`, `bash -m`, `flock`, `timeout`, another
  `turns` and another `--add`, while the run was stopped, quit or killed. Each command ran once and
  gave the right exit code, and nothing was left paused.

Options are the defaults unless they're given. Bugs 1 to 4 touch SPEC.md's or the ticket's main rules.

### Bugs, worst first
**1. A slow warmup after a resume in the middle of a turn proves a conflict.** Save this as refill.py,
in a folder on a disk. It takes 20s to fetch its pages, at the start and after each resume, and pays no
heed to other jobs.

    import mmap, os, signal, time
    f = os.open("pages", os.O_RDWR | os.O_CREAT); os.write(f, bytes(4000 * 4096)); os.fsync(f)
    m = mmap.mmap(f, 0, prot=mmap.PROT_READ); m.madvise(mmap.MADV_RANDOM)
    def lose(*_):
        global have
        m.madvise(mmap.MADV_DONTNEED); os.posix_fadvise(f, 0, 0, os.POSIX_FADV_DONTNEED); have = 0
    lose(); signal.signal(signal.SIGCONT, lose); end = time.time() + 100
    while time.time() < end:
        if have < 4000: m[have * 4096]; have += 1; time.sleep(0.005)
        else: sum(range(100_000))

- Input: `turns 'exec python3 refill.py' "timeout 95 sh -c 'while :; do :; done'"`. At 35s, send job 1
  SIGSTOP, and 3s later SIGCONT. Its memory then grows steadily, by one page for each fault.
- Right: nothing is paused. Faults are warmup "while the group's memory keeps growing with them"
  (README.md, step 2), and never prove a conflict, "whoever resumed it" (NOTES.md, rules 3 and 6).
- Seen: the first 20s of fetching counted as warmup, and at 27s the jobs "run well together". The second
  didn't: job 2 was paused at 48s, and at 65s "jobs 1 and 2 push each other out of memory". The summary
  had "0.6 times as fast".

**2. Idle jobs hide the thrashing of the others.** Make mild.py from test/worker.py, by adding the line
`sum(range(350_000))` under `elif any(is_running(rival) ...):`. Beside its rival, each then gets 19% of a
processor. (Adjust the number to get that.)
- Input: `turns 'python3 mild.py a 20 b; touch a.done' 'python3 mild.py b 20 a'`, with and without four
  more jobs of `'until test -e a.done; do sleep 1; done'`.
- Right: jobs 1 and 2 are kept apart both times, since they thrash just as badly (SPEC.md). A day's run
  may well have jobs that are waiting, as for an upload or for their own `--add`.
- Seen: without the idle jobs, 38% useful CPU and 314 faults/s were found to be a conflict, and the run
  took 46s. With them, 38% and 317 faults/s were "jobs 1, 2, 3, 4, 5 and 6 run well together". No job
  was paused, and the run took 105s.

**3. An urgent job that's added at the very end of a turn misses the next one.**
- Input: `turns --listen door --min-turn 12500ms --max-turn 1m`, with three workers that are all rivals,
  as in test/urgent.py. 12.65s after "running job 2", `--status` shows job 2 running and job 3 paused.
  Then run `turns --add door --next 'echo thumbnail'`.
- Right: job 4 "takes the turn after the current one, ahead of the jobs that are waiting" (TICKET.md).
- Seen: job 4 was accepted, and then job 3 had a whole turn ahead of it. That could be 15 minutes. The
  add has to come in about the last second of a turn, so it's rare.

      [1m02s] job 4 is pid 2648: echo thumbnail
      [1m02s] running job 3, with jobs 1, 2 and 4 paused
      [1m15s] running job 4, with jobs 1, 2 and 3 paused

**4. A command that detaches its work is called done, and the work is never supervised.**
- Input: `turns 'setsid -f python3 worker.py a 60 b' 'python3 worker.py b 60 a'`, with the times of the
  README's demo. Or `turns --add door 'setsid -f sleep 2'`.
- Right: "A job includes all the processes that it starts" (README.md), and has finished when its last
  one has, "including any that it left in the background" (NOTES.md). README.md names such a gap only
  for a `--pid` that doesn't lead its session.
- Seen: job 1 was "done" at 0.0s. The two workers thrashed on, with no pause and no warning. The add
  exited with 0 after 0.1s, so `&& echo 'ready to upload'` would come too soon.

**5. Jobs stay paused while a debugger has `turns` stopped.**
- Input: while two rivals take turns, `gdb -batch -p PID -ex 'shell sleep 8'`, with the pid of `turns`.
- Right: "While `turns` is stopped, by Ctrl-Z or any other way, they all run" (README.md).
- Seen: 7s later, one job was still paused.

**6. `--listen` refuses a path that begins with `@`.**
- Input: `turns --listen @abc true`.
- Right: it listens there, as it does for `./@abc`.
- Seen: it exits with 2, and tells the user to add the path to `may listen on` in package.stet.

### Known gaps that could hurt, for the owner to decide
README.md or NOTES.md names each of these, and each was seen.
- Leaving the shell of a paused `--pid` job killed the job, even after `disown`. It's warned of.
- Pausing the foreground command of `worker; touch uploaded` ran the second command before the first had
  finished. It's warned of.
- A `--pid` script that ended by starting its worker in the background was called "ended", and the
  worker ran on unsupervised. There's no warning.
- While a group can't be judged, as when a job keeps reading in new pages, a second add waits for two
  whole `--max-turn`s, even with `--next` and with nothing thrashing. That's 30 minutes by default. It
  was 7.6s with `--max-turn 4s`.
- A `turns` that's a job of another `turns` doesn't notice the outer one's resumes. It took the warmup
  after one for a conflict, and kept two friendly jobs apart.
- A job that thrashes while it's being stopped and resumed, as under `cpulimit`, is said to "run well".
- A job under `script` whose worker was killed during a pause was still waiting several turns later.
- A paused job that's then stopped by hand is resumed at its next turn.
- Killing both `turns` and its guardian leaves the paused jobs paused.

### What's called proved
Two slips were made in a copy of src/turn.stet. With both, `stet prove` passed, and the tests caught
each. README.md now calls these only tested:
- A turn ends once it has had its time, without waiting for its group to be judged.
- The most memory that the group has held is taken to be huge, so that no warmup outlasts `--warmup`.

## 2027-01-08, second review, of b02be25
The code is the same as above, so the bugs are numbered on from there. Tried, again with real major
faults and no shortage of memory:
- The README's own advice for `--pid`, in real shells: bash on a plain terminal, in tmux and in `script`.
- Other shapes of work, at the default times: a process for each file, jobs on several processors, many
  jobs on a slow disk, jobs that only wait for the disk, and jobs that keep finishing.
- These held up: a job's signal mask, umask, limits and descriptors. 5 MB from a job through a slow pipe
  that `turns` shares, and a shared log file. A door reached through a link. A second `--listen` while
  the run is stopped with 4,097 calls waiting. The program's file replaced, and its guardian then
  killed. 5,000 finished jobs, after which the run took 9 MB and under 1% of a processor. A `--max-turn`
  barely above `--warmup` and `--window`.

Options are the defaults, or the times of the README's demo where it says "demo times". worker.py is
test/worker.py. Run everything in a folder on a disk.

### Bugs, worst first
**7. Leaving the shell kills a paused job that was started under `nohup`, with no warning.**
- Input: in an interactive bash, `nohup python3 worker.py a 8 b &`. Elsewhere, with demo times,
  `turns --pid PID 'python3 worker.py b 5 a'`. While job 1 is paused, close the first terminal, or type
  `exit` there twice.
- Right: the job lives, as it did both ways without `turns`. README.md and the warning itself give
  `nohup` as the remedy, and rule 5 of NOTES.md exempts a job that ignores SIGHUP.
- Seen: both ways, the job was killed by SIGTERM with 5s of its 8s of work undone. `turns` had warned of
  nothing, called it "ended", and exited with 0. With `disown` as well as `nohup`, it lived.

**8. In tmux, giving `--pid` the shell still makes it run its next command too soon.**
- Input: in a tmux pane's bash, `python3 worker.py a 60 b; touch uploaded`. Elsewhere,
  `turns --pid SHELL 'python3 worker.py b 60 a'`, with the pid of that bash.
- Right: `uploaded` appears after the worker has finished, as it did on a plain terminal. This is
  README.md's remedy for `make-books; upload-books`: "Give `turns` that shell's pid".
- Seen: `uploaded` appeared at the first pause, with 20s of the work undone. There was no warning.
- A pane's own process is never paused at all. After `tmux new -d 'python3 worker.py a 4 b'`, with demo
  times, it was never once seen stopped, and went on thrashing in job 2's turns. The summary had it
  "paused" for 6.1s of 10.6s.
- With the shell in `script` instead, the order was right, but `script` was left stopped, even after
  `turns` had quit. So that terminal stays frozen.

**9. The more jobs share a slow disk, the less their thrashing is noticed.** Make slow.py from worker.py
by changing `sleep(0.04)` to `sleep(1)`.
- Input: eight jobs, `'python3 slow.py a 5 b c d e f g h'` and so on, each a rival of all the others.
  They share 64 faults a second, which is about what an old laptop's disk can give.
- Right: they take turns, and finish in about a minute (SPEC.md). Two jobs that shared the same 64
  faults a second, by `sleep(0.25)`, were split at 10s.
- Seen: "jobs 1, 2, 3, 4, 5, 6, 7 and 8 run well together (1% useful CPU, 64 major faults/s)". After
  100s no job had been paused, and each had done 0.0s of work.

**10. Jobs that use several processors thrash unnoticed.** Make mild.py as in bug 2, with `500_000`. Save
this as wide.sh, and use four processors:

    for i in 1 2 3 4; do python3 mild.py $1$i 12 ${2}1 ${2}2 ${2}3 ${2}4 & done; wait

- Input: `turns 'sh wide.sh a b' 'sh wide.sh b a'`. Each gets nearly 400% alone, and 48% beside the other.
- Right: they take turns, since together they take far longer than in a row (SPEC.md).
- Seen: "jobs 1 and 2 run well together (95% useful CPU, 1291 major faults/s)". No job was paused, and
  the run took 102s. In a row they took 24s.

**11. A job that reads its next file "proves" a conflict with a harmless job.** Save this as book.py. It
reads a file for 12s, with its memory growing all the while, and then computes.

    import mmap, os, sys, time
    f = os.open("scan", os.O_RDWR | os.O_CREAT); os.write(f, bytes(2400 * 4096)); os.fsync(f)
    os.posix_fadvise(f, 0, 0, os.POSIX_FADV_DONTNEED)
    m = mmap.mmap(f, 0, prot=mmap.PROT_READ); m.madvise(mmap.MADV_RANDOM)
    for page in range(2400): m[page * 4096]; time.sleep(0.005)
    while time.process_time() < float(sys.argv[1]): sum(range(100_000))

Its first and last lines alone make spin.py, which only computes.
- Input: `turns 'for i in 1 2 3 4; do python3 book.py 15; done' 'python3 spin.py 110'`.
- Right: they stay together, and finish in about 112s. Job 1 faults just the same alone, which "proves
  nothing" (README.md, step 3), and they run well together (NOTES.md, rule 6).
- Seen: the second book split them at 34s, and at 47s they "push each other out of memory". Job 2 was
  paused until job 1 had finished, and the run took 189s. Unlike bug 1, it needs nobody to resume a job.
- The very first warmup is blamed too, if the other job frees some memory meanwhile. With
  `'python3 book.py 40'` and `'python3 -c "import time; x = b\"x\" * (50 << 20); time.sleep(2)"; python3
  spin.py 50'`, a conflict was proved at 20s. Without those 50 MB, the jobs "run well together".

**12. Two jobs that only wait for the disk "prove" a conflict.** Save this as scan.py. It faults at the
same rate whatever else runs, and uses about 0.2% of a processor in user mode.

    import mmap, os, sys, time
    f = os.open(sys.argv[1], os.O_RDWR | os.O_CREAT); os.write(f, bytes(8 * 4096)); os.fsync(f)
    m = mmap.mmap(f, 0, prot=mmap.PROT_READ); m.madvise(mmap.MADV_RANDOM)
    for _ in range(5000):
        m.madvise(mmap.MADV_DONTNEED); os.posix_fadvise(f, 0, 0, os.POSIX_FADV_DONTNEED)
        sum(m[page * 4096] for page in range(8)); time.sleep(0.04)

- Input: `turns 'python3 scan.py a' 'python3 scan.py b'`.
- Right: no conflict. "A job that faults just as badly alone proves nothing" (README.md, step 3).
- Seen: "jobs 1 and 2 push each other out of memory" in six runs of six, at anywhere from 20s to 4m37s.
  The runs took 374s to 400s, against 205s without `turns`. Five of the summaries said that work went 1.0
  or 1.1 times as fast.

**13. A job that runs under gdb is ended by its first pause, and called done.**
- Input: with demo times, `turns 'gdb -batch -ex run --args python3 worker.py a 5 b' 'python3 worker.py
  b 5 a'`, as one might to catch a crash. `python3` has to be the real program, and not a script.
- Right: it does its 5s of work. "A job's processes don't see each other stop" (NOTES.md).
- Seen: "Program received signal SIGSTOP", and gdb quit and killed the worker. The job was "done" with
  1.0s of useful CPU.

**14. Time that `turns` spends stopped can count as warmup, and so ten times over.**
- Input: two rival workers with no deadline. 2s after "running job 2", send `turns` SIGSTOP, and 20s later
  SIGCONT.
- Right: a 30s turn, like the others. That time only "counts toward the current turn" (NOTES.md), and a
  turn lasts ten times as long as its warmup (README.md, step 5), which here is instant.
- Seen: job 1 waited 201s for its turn, and the summary said "20.0s went on warming up".

**15. Jobs lose the variables whose names begin with `STET_`.**
- Input: `STET_X=1 turns --add door 'echo "[$STET_X]"'`. A run's own commands lose them too.
- Right: `[1]`. A command gets the environment of the `turns --add` that named it (README.md).
- Seen: `[]`. No other variable went missing.

### Known gaps that could hurt, for the owner to decide
- The warning about leaving a shell goes only by the process that `--pid` names (NOTES.md). So a script
  under both `nohup` and `disown` isn't warned of, but its `node` child, which doesn't keep SIGHUP
  ignored, was killed when the shell was left during a pause. Without `turns` it lived.
- A group is only judged on one whole window (NOTES.md), and that starts again whenever one of its jobs
  finishes. Beside twenty jobs that finished 4s apart, two rivals thrashed for 85s in place of 10s.
