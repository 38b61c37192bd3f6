# Notes
There are no open questions about the spec.

## Rules that must always hold
Their only known exceptions are under "Limits" in README.md.
1. While any job is unfinished, at least one is allowed to run, unless a debugger is holding this program.
2. Every rotation ends, and every unfinished job gets a turn in each that begins after it was added,
   however often jobs are added, urgent or not.
3. A job's own faults just after a resume that this program sees never prove a conflict, whoever resumed
   it. Nor do the other jobs' faults at that time, unless the resumed job is restless.
4. Quitting resumes everything that this program paused, however it's made to quit.
5. No unread output holds up the turns or that resuming. No caller, however slow, stopped or garbled,
   holds up the turns or quitting.
6. Only the jobs' own processes are paused, and never this program. One that someone else stopped is left
   stopped. This program ends none, though a job's shell or debugger may end it for being paused.
7. Jobs that thrash together take turns, however many share the disk, however slowly they lose and fetch
   their pages, and however often jobs are added. Mild thrashing can be hidden by other work or idle jobs.
8. Jobs that run well together aren't kept apart, though a stray fault can do that for a time. Memory
   that a job has given back doesn't make a load look like thrashing, and a difference in useful time
   that's too small to measure neither proves a conflict nor splits a group.
9. A costlier warmup never gets a shorter turn, even where its group was split.
10. A job that keeps being stopped and resumed can't keep the others from being judged, or hold its turn
    until `--max-turn` by that alone. This needs a `--max-turn` with room for a second warmup and window
    for each such job.
11. An add is all or nothing, even as the run is ending: either the run accepts all of its jobs, or the
    caller fails, with no command run and no process paused.
12. An urgent add never cuts short or disturbs a turn while jobs are taking turns.
13. Only the run's own user can reach it.

## Other rules
### Jobs
- Jobs are numbered from 1, with those from `--pid` first. Each add goes on from there in the same way.
- A command runs under /bin/sh in a session of its own. It shares this program's output and any
  extra descriptors, but has no input or terminal, so it can't ask questions.
- A job has finished when its last process has, including any that it left in the background. Its
  result is its shell's. A job from `--pid` has only "ended", and doesn't affect the exit code.
- If one `--pid` is a descendant of another, or in its session, it's a job of its own. An orphan that
  it leaves before that's first seen goes to the job that leads the session.
- Whether a `--pid` leads its session, and which warnings it gets, go by that process alone, as it is at
  the start. Its session is followed until it's empty.
- `--pid` refuses a process that this program runs inside, such as its shell or its terminal, or the
  leader of a session that this program or one of its ancestors is in.
- A terminal's leader gets just one warning, which also says that closing the terminal can end the job.
- A shell whose foreground job is given to `--pid` reports it as stopped at the first pause, and the
  job goes on in the background. The warning names the shell's pid even if that's given too.
- A job's processes don't see each other stop, unless one is a debugger. A parent gets up to a second to
  stop before its children are paused, and one that reads SIGCHLD as a message is sent an empty one first.
- A paused process that someone else resumes is paused again.

### Judging and turns
- An add brings the next look forward, but not to within 100 ms of the last. A run with no unfinished
  job doesn't look.
- `--fault-rate` sets no least share for each job, so one fault is enough to suspect a job.
- A loading job's faults don't count toward `--fault-rate`. Unless they're also warmup, they put off no
  judgment and lengthen no turn, so the others' thrashing is still noticed meanwhile.
- Linux's count of memory lags, so up to 64 faults that end a load are taken as part of it, though the
  count doesn't move.
- The resume that makes a job restless is the first that doesn't restart the warmup. The guardian's
  resumes count as someone else's, and those that begin a turn don't.
- A job stays restless through a split, but not through Ctrl-Z. Its growing memory still puts off its
  group's judgment.
- After a split or a join, the turn is that of the jobs that are then running. It's still the same turn
  for `--min-turn`, `--max-turn`, the summary's count and any urgent job, and the new warmup adds to its
  cost.
- If `--max-turn` ends a turn before its jobs are judged, they aren't tried with others in the next
  rotation, in three cases: they had run on after a split, an added job among them had ended, or they
  were on trial while another job was waiting.
- A job is "still fetching its memory back" if it hasn't been judged in this turn, its memory grew with
  its faults in the last half window, and it has used under half a processor since.
- A conflict is first retried after 4 rotations, and from then on after as long again as it has
  lasted. What a job does alone is remembered for 20 rotations, or 4 if it was idle and had no
  faults. After that, one that only waits for the disk is measured alone again.
- No time on the command line may be under 100 ms, and `--max-turn` has to be longer than `--warmup`
  and `--window` together.

### Stopping, quitting and output
- After Ctrl-Z, the current turn starts over, and its warmup is measured anew. If another signal stops
  the program, the guardian resumes the jobs within about a second, and the turn's clock runs on.
- SIGINT, SIGTERM, SIGHUP and SIGQUIT all quit, and the program then ends by that signal.
- Lines that standard error can't take yet are held back, in order. Progress is dropped while 1 MB is
  waiting, and delays the summary and the exit by a second at most.
- In the background under `stty tostop`, standard error counts as unread until the program is back in
  the foreground, since a write would suspend it with jobs paused.
- Once every job has been resumed, the summary and any unread warnings wait for their reader. After a
  signal to quit, they wait only a few seconds.

### `--listen`, `--add` and `--status`
- PATH is a Unix socket with mode 0600. Only such a socket of this user's, with nobody listening, is
  taken for what a killed run left. A link isn't followed. If PATH has been replaced by the time the
  run ends, it's left alone.
- A caller says "no run" if another user is listening at PATH. Time that the caller itself spends
  stopped, as in a paused job, doesn't count toward its 5 seconds. It waits beyond them if the run is
  stopped between saying that it's deciding and giving its verdict, since rule 11 leaves it no way out.
- A run serves as many callers at once as its limit on open files allows. Others wait for a place, or
  say "no run".
- An added command's shell is started first, and just exits if the add fails.
- `--add` works through a second process, `turns-agent`, in a session of its own. So killing or stopping
  the caller can't leave an accepted command unstarted. If the caller is killed before the run has
  decided, the agent withdraws the add.
- `--add` refuses the run's guardian as it does the run.
- Jobs that are added when none is unfinished start a group, as a run's first jobs do. That isn't the
  one add that may join it.
- If a group that ran well thrashes with an added job, it stays whole if what a job did alone proves the
  conflict. Otherwise each job is measured alone.
- Jobs that wait for a judgment don't count as taking turns, for the summary or for the next add.
- An added command's result is "ended" if its caller had gone and it was reaped before the next look,
  or if it had other rights than the run, as under `sudo`. The caller's own exit code doesn't depend
  on that.
- `--status` shows the latest look. The summary at the end calls every unfinished job "running", since
  all have been resumed.
- Once its jobs are no longer supervised, a caller looks at them five times a second.

### `--next`
- An urgent job's turn is its turn in that rotation, so it doesn't get a second one before the next.
- Urgent turns don't count as rotations, for retrying a conflict or forgetting what a job did alone.
- If a rotation begins while a job is still urgent, that job isn't tried with others in it.
- Of the jobs that waited for a judgment that never came, an urgent one is the first to get its own turn.
