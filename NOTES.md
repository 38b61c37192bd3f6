# Notes

## Rules that must always hold
1. While any job is unfinished, at least one is allowed to run, even if nobody reads the output.
2. Every unfinished job gets a turn in each rotation that begins after it was added.
3. A job's own faults just after it resumes never prove a conflict, whoever resumed it. Nor do the
   other jobs' faults at that time, unless the resumed job is restless (see README.md).
4. Quitting resumes everything that this program paused, however it's made to quit, and without
   waiting for a reader.
5. Only the jobs' own processes are paused, and never this program. None is ever ended, and one that
   someone else stopped is left stopped. One limit: leaving the shell of a job from `--pid` while the
   job is paused can end it, unless it leads a session that has no terminal. The user is warned of that
   at the start.
6. Jobs that run well together aren't kept apart.
7. A costlier warmup never gets a shorter turn, even where its group was split.
8. A job that keeps being stopped and resumed can't keep the others from being judged, or hold its
   turn until `--max-turn` by that alone.
9. An add is all or nothing, even as the run is ending: either the run accepts all of its jobs, or the
   caller fails, with no command run and no process paused.
10. However often jobs are added, urgent or not, every rotation ends, every job gets its turns, and
    thrashing is still noticed.
11. No caller, however slow, stopped or garbled, holds up the turns or quitting.
12. Only the run's own user can reach it.
13. An urgent add never cuts short or disturbs a turn while jobs are taking turns.
14. Jobs that thrash together take turns, however many share the disk.
15. Memory that a job has given back doesn't make a load look like thrashing. Pages that a process keeps
    losing and fetching again are thrashing, however slowly. README.md has the limits of both.
16. A difference in useful time that's too small to measure neither proves a conflict nor splits a group.

## Other rules
- Quitting leaves the jobs running, even those that this program started.
- Jobs are numbered from 1, with those from `--pid` first. Each add goes on from there in the same way.
- A command runs under /bin/sh in a session of its own. It shares this program's output and any
  extra descriptors, but has no input or terminal, so it can't ask questions.
- A job has finished when its last process has, including any that it left in the background. Its
  result is its shell's. A job from `--pid` has only "ended", and doesn't affect the exit code.
- Looks come five times in each window. An add brings the next one forward, but not to within 100 ms of
  the last. A run with no unfinished job doesn't look.
- A job stays restless only until its turn ends, so rule 8 needs a `--max-turn` with room for a second
  warmup and window, for each such job. Its growing memory puts off its group's judgment, like any
  job's.
- If one `--pid` is a descendant of another, or in its session, it's a job of its own. An orphan that
  it leaves before that's first seen goes to the job that leads the session.
- Whether a `--pid` leads its session goes by the start. The session is followed until it's empty.
- `--pid` refuses a process that this program runs inside, such as its shell or its terminal, or the
  leader of a session that this program or one of its ancestors is in.
- The warnings go by the process that `--pid` names, as it is at the start, and not by its descendants.
  A terminal's leader gets just one, which also says that closing the terminal can end the job.
- A shell whose foreground job is given to `--pid` reports it as stopped at the first pause, and the
  job goes on in the background. The warning names the shell's pid even if that's given too.
- A job's processes don't see each other stop. A parent gets up to a second to stop before its children
  are paused, and one that reads SIGCHLD as a message, as `script` does, is sent an empty one first.
  Such a parent isn't told if its child is killed during the pause, and may then wait for ever.
- A process that can't be paused, such as another user's, is reported once and runs on.
- A paused process that someone else resumes is paused again. One that someone else stops while it's
  paused can't be told apart, and is resumed at its turn.
- A group that's idle for a whole window gives up its turn, even before `--min-turn`, since it may be
  waiting for a paused job. So does a group that's found to thrash.
- A turn goes on until its group has been judged on one whole window, up to `--max-turn`. Each resume
  of a job that isn't restless puts that off, however cheap the warmup was.
- Linux's count of a process's memory wavers by some tens of pages. A new high in it looks like growth,
  so on a slow disk it can start a faulting group's window again, or make a job seem to be loading. The
  count also lags, so up to 64 faults that end a load are taken as part of it, though it doesn't move.
- `--fault-rate` sets no least share for each job, so one fault is enough to suspect a job.
- A loading job's faults don't count toward `--fault-rate`. Unless they're also warmup, they put off no
  judgment and lengthen no turn, so the others' thrashing is still noticed meanwhile.
- The resume that makes a job restless is the first that doesn't restart the warmup. The guardian's
  resumes count as someone else's, and those that begin a turn don't.
- A job stays restless through a split, but not through Ctrl-Z. What it does alone meanwhile isn't
  remembered, and proves no earlier suspicion.
- Jobs that run on after a split are in the same turn, for `--min-turn`, `--max-turn` and the
  summary's count. If `--max-turn` ends it before they've been judged by themselves, they aren't
  tried with others in the next rotation.
- Nor are the jobs of a trial that `--max-turn` ends before it's judged, unless no other job is waiting.
- A job is "still fetching its memory back" if it hasn't been judged in this turn, its memory grew with
  its faults in the last half window, and it has used under half a processor since.
- After Ctrl-Z, the current turn starts over, and its warmup is measured anew.
- If the program is stopped any other way, the guardian resumes the jobs within about a second. That
  time still counts toward the current turn, and the summary has the other jobs as paused during it.
- A conflict is first retried after 4 rotations, and from then on after as long again as it has
  lasted. What a job does alone is remembered for 20 rotations, or 4 if it was idle and had no
  faults. After that, one that only waits for the disk is measured alone again.
- Lines that standard error can't take yet are held back, in order. Progress is dropped while 1 MB is
  waiting, and delays the summary and the exit by a second at most.
- In the background under `stty tostop`, standard error counts as unread until the program is back in
  the foreground, since a write would suspend it with jobs paused.
- Once every job has been resumed, the summary and any unread warnings wait for their reader. After a
  signal to quit, they wait only a few seconds.
- SIGINT, SIGTERM, SIGHUP and SIGQUIT all quit, and the program then ends by that signal.
- No time on the command line may be under 100 ms, and `--max-turn` has to be longer than `--warmup`
  and `--window` together.

## Other rules of `--listen`, `--add` and `--status`
- PATH is a Unix socket with mode 0600. Only such a socket of this user's, with nobody listening, is
  taken for what a killed run left. A link isn't followed. If PATH has been replaced by the time the
  run ends, it's left alone.
- A caller says "no run" if another user is listening at PATH. Time that the caller itself spends
  stopped, as in a paused job, doesn't count toward its 5 seconds.
- A run serves as many callers at once as its limit on open files allows. Others wait for a place, or
  say "no run".
- An added command's shell is started first, and runs nothing until the run has accepted it. If the add
  fails, that shell just exits.
- `--add` works through a second process, `turns-agent`, in a session of its own. So killing or stopping
  the caller can't leave an accepted command unstarted. If the caller is killed before the run has
  decided, the agent withdraws the add.
- A caller waits beyond its 5 seconds if the run is stopped in the instant between saying that it's
  deciding and giving its verdict, since rule 9 leaves it no safe way out.
- `--add` refuses the run's guardian as it does the run.
- Jobs that are added when none is unfinished start a group, as a run's first jobs do. That isn't the
  one add that may join it.
- Joining keeps the turn's clock, and adds the new warmup to its cost, as a split does.
- A group that ran well and then thrashes with an added job is treated as any merge is. It stays whole
  if what a job did alone proves the conflict, and otherwise each job is measured alone.
- Jobs that wait for a group's judgment get turns of their own if `--max-turn` ends both its current
  turn and its next unjudged.
- If an added job ends before its group is judged, and `--max-turn` then ends the turn unjudged, the
  rest aren't tried with others in the next rotation.
- Jobs that wait for a judgment don't count as taking turns, for the summary or for the next add.
- An added command's result is "ended" if its caller had gone and it was reaped before the next look,
  or if it had other rights than the run, as under `sudo`. The caller's own exit code doesn't depend
  on that.
- `--status` shows the latest look. The summary at the end calls every unfinished job "running", since
  all have been resumed.
- "No longer supervised" is a warning, so it's given even with `--quiet`. The caller then looks at its
  jobs five times a second.

## Other rules of `--next`
- An urgent job's turn is its turn in that rotation, so it doesn't get a second one before the next.
- Urgent turns don't count as rotations, for retrying a conflict or forgetting what a job did alone.
- If a rotation begins while a job is still urgent, that job isn't tried with others in it.
- An urgent job that waits for a group's judgment waits as long as any other, even past the end of a
  turn. If the group is never judged, it's the first of them to get a turn of its own.
- After a split, the current turn is that of the jobs that run on, so an urgent job goes after them.
