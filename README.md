# turns

`turns` helps a Linux computer with little memory to get through several big jobs.

Three jobs that don't fit in memory together can take far longer than three in a row, because each
keeps pushing the others' pages out to disk. That's called *thrashing*. `turns` notices it, learns which
jobs run well together, and gives each such group a long turn while the rest are paused. It needs no
special rights.

## Getting started
Build it in the project's folder, and put it on your PATH:

    stet release -o out/turns
    export PATH="$PWD/out:$PATH"

Then give it each job as one quoted shell command. This example takes about 15 seconds, and works even
where there's plenty of memory. It needs Python 3 and a folder on a disk. Its three jobs only act as if
memory were short, and the second can't run well beside either of the others.

    mkdir -p tmp/demo && cd tmp/demo
    job='python3 ../../test/worker.py'
    turns --warmup 300ms --window 500ms --min-turn 1s --max-turn 2s \
        "$job a 5 b" "$job b 5 a c" "$job c 5 b"

`turns` says what it's doing as it goes, and ends with a summary like this one. A *major fault* is a page
fetched from disk, and 100% is one processor.

    job  result   ran  paused  useful CPU  major faults  command
    1    done    7.0s    6.7s        5.0s           373  python3 ../../test/worker.py a 5 b
    2    done    7.1s    7.5s        5.0s           382  python3 ../../test/worker.py b 5 a c
    3    done    6.1s    7.6s        5.0s           200  python3 ../../test/worker.py c 5 b

                                       useful CPU  major faults/s
    jobs 1, 2 and 3 thrashed together          2%             563
    jobs 1 and 2 thrashed together             2%             408
    jobs 1 and 3 ran well together           193%               0
    taking turns                             110%              35

    11 turns took 12.9s, of which 1.2s went on warming up.
    Useful work went 56.3 times as fast as when jobs 1, 2 and 3 thrashed.

The options there only make the example quick. For your own jobs, the defaults will usually do:

    turns './make-books.sh' './encode-recordings.sh' './make-thumbnails.sh'

## Running jobs
A job includes the processes that it starts. For one that's already running, write `--pid 1234` in place
of a command. If that process leads its own session, as under `setsid`, the job includes the whole
session, as a command does. A command is safer than `--pid`, for the reasons under [Limits](#limits).

| Option | Default | What it sets |
|-|-|-|
| `--warmup` | 5s | The least time after a resume in which faults are only warmup |
| `--window` | 5s | How long a warm group is watched before it's judged |
| `--min-turn` | 30s | The length of a turn whose warmup is quick |
| `--max-turn` | 15m | The longest turn, however slow its warmup |
| `--fault-rate` | 10 | The fewest major faults a second, in a whole group, that can be thrashing |
| `--quiet` | | No progress on standard error |
| `--listen` | | A path at which jobs can be added (see below) |

Ctrl-C resumes every job and quits. The jobs run on, and the summary gives their pids. To end one that
`turns` started, run `kill -- -PID`. If `turns` is killed or crashes, a small guardian process resumes
the jobs. While `turns` is stopped by Ctrl-Z or another signal, they all run. Output that nobody reads,
as behind a pager or after Ctrl-S, holds up neither the turns nor the resuming.

If `--max-turn` ends a turn that one job had to itself, with others paused, while that job is still
fetching its memory back, `turns` suggests a longer one. It does so once for each job. Warnings are given
even with `--quiet`, and neither this one nor those about a `--pid` change the exit code.

It exits with 0 if every command succeeded, 1 if one didn't, 2 for a wrong command line, and 3 if it
couldn't go on supervising or couldn't print the summary.

## A day's use
One run can look after a whole day's work. In the morning, start it in a terminal of its own:

    turns --listen ~/turns.door

With no jobs, it stays until you quit it. If you give it some, it ends once all have finished, including
those added since. As work arrives, add it from any folder:

    cd ~/books && turns --add ~/turns.door './make-books.sh' &
    cd ~/audio && turns --add ~/turns.door './encode-recordings.sh' && echo 'ready to upload'
    turns --add ~/turns.door --pid 1234

A command gets the folder and output of the `turns --add` that named it, and its environment, but for
the `STET_` variables. That `turns --add` waits for its jobs, and exits with 0 or 1 as a run would. They
don't affect the run's own exit code. Ctrl-C only ends the waiting, and the jobs stay in the run.

While jobs are taking turns, a new one waits for the next round of turns, which may be most of an hour
away. For something that you need now, add `--next`:

    turns --add ~/turns.door --next './make-thumbnail.sh cover.tif'

That makes all the jobs of the add *urgent*. The current turn runs its course, and then each gets a turn
to itself, in the order of their numbers. Afterward the round goes on where it left off, and any that
haven't finished are ordinary jobs. Step 8 below and [Limits](#adding-jobs) say when one waits longer.

To see how things are going, ask for the summary so far:

    $ turns --status ~/turns.door
    job  result                  ran  paused  useful CPU  major faults  command
    1    running as pid 2101  41m07s  20m12s      37m55s        48,310  ./make-books.sh
    2    paused as pid 2188   20m12s  24m40s      18m31s        31,702  ./encode-recordings.sh
    3    ended                 2m05s   6m30s       1m58s           904  convert
    ...

In the evening, press Ctrl-C in the run's terminal. It resumes every job, removes the path and prints the
summary. A `turns --add` that's still waiting warns that its jobs are no longer supervised, and waits on.
It does the same if the run is killed, and the next `--listen` replaces what that left at the path.

Only the run's own user can reach it. `--listen` exits with 2 if another run has the path, anything else
is there, it can't be made, or it begins with `@`. `--add` takes only `--next`, `--quiet` and jobs, and
`--status` nothing more. Both exit with 3 if no run answers within 5 seconds. `--add` exits with 2 if it
refuses a `--pid`, as it does one that's already in a job, or that the run runs inside. `--next` without
`--add` exits with 2 too. An add that's refused or unanswered has started nothing and paused nothing.

## How it decides
`turns` takes a *look* at the jobs, in /proc, five times in each `--window`, and then pauses and resumes
them. A look is *faulting* if major faults have come at `--fault-rate` or more since the last. A group
is *judged* once it has been watched for a whole window after its warmup. A *rotation* is one round of
turns. These are the rules, and [Limits](#limits) says where they fall short.

1. All jobs start together, and stay so unless their major faults add up to `--fault-rate`, and one that
   has some of them gets little useful processor time, which is time in user mode.
2. Faults are warmup for `--warmup` after a resume, and beyond that while the group's memory keeps
   growing with them. In thrashing, it doesn't grow. Nor is loading a file evidence (see below).
3. A suspect group is broken up, and its jobs run alone. The conflict is proved if one of them did
   much worse in the group. A job that faults just as badly alone proves nothing. Nor does a gain in
   useful time of up to 30 ms plus 2% of a `--window`, which is too small to measure, and it doesn't
   split the jobs again either. By default that's 130 ms, or 2.6% of a processor.
4. Each rotation then tries groups two at a time, and keeps the merges that run well. A conflict is
   retried now and then, since jobs change.
5. A turn lasts ten times as long as its measured warmup, between `--min-turn` and `--max-turn`. Up to
   `--max-turn`, it also goes on until its group has been judged. A group that's idle for a whole window
   gives it up early, since it may be waiting for a paused job. A group that's found to thrash is split
   at once. The jobs that run on then keep the turn, and the warmups before and after both count.
6. When someone else resumes a job's process, the running group's warmup restarts. If they resume that
   job again before the group is next judged, as `cpulimit` does, the job is *restless* until the turn
   ends, whether it's running or paused. Its resumes then restart nothing, and its own faults are no
   evidence, though other jobs' faults can prove a conflict with it.
7. A job that's added while others take turns is paused until the next rotation. Otherwise it joins the
   running group, whose warmup restarts. Only one add may do that until the group is next judged. Later
   ones are paused until then, and count as one add made at that moment. If `--max-turn` ends both the
   group's current turn and its next with no judgment, they get turns of their own.
8. An urgent job is added in the same way, but takes the next turn in place of waiting for the next
   rotation. One that joins the running group is no longer urgent. A stretch of urgent turns has room
   for all the jobs that are waiting as it begins, and three more. Any beyond that wait for one
   ordinary turn, so that a stream of urgent jobs can't keep the others out for good.

Linux doesn't say whether a page has been fetched before, so `turns` tells loading from thrashing by one
rule. A fault is part of a *load* if it takes its process to more memory than that process has yet held,
since it started or was last resumed, not counting what it has given back. Climbing again to what it
held before is thrashing, however slowly that happens. A job is *loading* in a window if its loads, less
the pages that it lost meanwhile, come to a quarter of its faults. Then none of them is evidence.

## Limits
`turns` hasn't been tried on a machine that's really short of memory.

### Jobs from `--pid`
`turns` warns of the first three of these at the start, and still supervises the job.
- **Leaving a job's shell while the job is paused can end it,** because the shell or Linux then signals
  it. `nohup` isn't enough, and nor is `disown`. Keep that shell open, or start the job under `setsid`,
  which may give it another pid than the one that the shell prints. Every `--pid` that doesn't lead its
  session is warned of.
- **A shell sees its foreground command stop,** and goes on to the next one, as in
  `make-books; upload-books`. Give `turns` the whole line as a command. That shell's pid will do on a
  plain terminal, but see the next limit. A shell with no terminal, such as a script's under `set -m`,
  isn't warned of.
- **A terminal's owner may interfere with pausing the process that leads its session,** which is usually
  the shell. tmux resumes that process at once. So a shell goes on to its next command early, a pane's
  own worker is never really paused, and the summary may overstate the time paused. `script` stops
  itself, and its terminal stays frozen, even after `turns` has quit. Here too, give the whole line as a
  command. `turns` can't tell what an owner will do, so it warns of every such `--pid`.
- If a `--pid` doesn't lead its session, a process that loses its parent before `turns` has seen it is
  left out, and the job may be called ended while that one runs on.

### Any job
- **A job under gdb can be ended by its first pause.**
- A process that leaves its job's session and loses its parent between two looks, as under `setsid -f`,
  is missed.
- A process that can't be paused, such as another user's, is reported once and runs on.
- A parent that reads SIGCHLD as a message, as `script` does, isn't told if its child is killed during a
  pause, and may then wait for ever.
- If someone else stops a process while it's paused, it's still resumed at its turn.
- Jobs lose the variables whose names begin with `STET_`.

### Thrashing that's missed
- A run only looks after its own jobs, so a job that's started beside it can bring the thrashing back,
  even under another `turns`. Give all the work to one run.
- Idle jobs, or jobs on several processors, can hide mild thrashing. Jobs that keep finishing delay its
  discovery.
- Thrashing that shows only in a restless job isn't noticed.
- A job isn't seen to thrash while it's loading, even if each new process only fetches what the last one
  lost. Other jobs' faults can still prove a conflict with it.
- Linux's count of a process's memory wavers by some tens of pages. A new high in it looks like growth,
  so on a slow disk it can start a faulting group's window again, or make a job seem to be loading.

### Jobs that are wrongly kept apart
- Beside a job that faults a lot, one stray fault can get jobs measured alone, or kept apart until the
  conflict is retried.
- Memory counts as given back only if its process ends, or if the size of what that has mapped changes
  after a look without faults. A process that drops pages in any other way, or swaps one file for
  another of the same size, may be blamed for its next load. So may processes that are too brief for a
  look to see them load.
- A resume isn't noticed if someone else both stops and resumes the process between two looks.
- A `turns` that's a job of another misses the outer one's resumes, so it may take warmup for a conflict.

### When `turns` itself is stopped or killed
- Jobs stay paused while a debugger holds `turns`.
- They also stay paused if `turns` and its guardian are killed at the same time.
- Time that `turns` spends stopped, other than by Ctrl-Z, can count as warmup and lengthen the turn. The
  summary has the other jobs as paused during it.

### Adding jobs
- While a group can't be judged, a second add may wait two whole `--max-turn`s, even with `--next`.
- The run takes in an add just after a look. If that look ends a turn, the next turn has already begun,
  and even an urgent job waits for its end.
- `--listen` refuses a path that begins with `@`. Write `./@name` instead.

## What's proved
The proofs start from what a look found, and stop at the signals that are sent. The system may refuse
one, which is then reported. They don't rule out a crash. Those about an add hold from when the run
takes it in.

**Somebody runs, and only the others are paused**
- After each look, a job with a live process has the turn, unless all have finished. That process may
  be idle, or stopped by someone else.
- Unless supervising fails, `turns` then resumes all that it had paused of the jobs whose turn it is.
  Only after that does it pause anything, and it pauses just the other jobs' running processes.
- At each look, a process is only in a job if it was before, is in the job's session, or is the child
  of a member. None is in two jobs.
- The only signals that `turns` sends to a process by its pid are those that pause and resume, and a
  SIGCHLD to one that it has paused. It only resumes what it paused.

**Every job gets a turn**
- A rotation can't end until every unfinished job that it began with has had a turn in it, and a job
  that has had its turn waits for the next. A job is only dropped at a look that finds no live process
  in it.
- The next turn starts at the first look that finds this one over, or all of its jobs finished, and
  never sooner.

**An add disturbs little**
- The run takes in all the jobs of an add if it could send the caller its acceptance, and otherwise
  none. The caller releases its commands only once it has read an acceptance.
- An add leaves the known conflicts, what each job did alone, and the turn's clock as they were. If a
  job joins the running group, the group's warmup starts anew.
- While an earlier job is paused for its turn, an add leaves the current turn exactly as it was, and its
  jobs are owed a turn in the next rotation. That holds for an urgent add too.
- Nothing is read from a caller until the system has said that it's the run's own user.

**Urgent jobs go next**
- An add that reaches the scheduler as urgent makes all of its jobs urgent, unless they start at once.
  No other add makes any urgent.
- When a turn is over with some of its jobs unfinished, the urgent job with the lowest number runs by
  itself, provided that it isn't waiting for a group's judgment. The rest of the rotation is left as it
  was. If no job is urgent, or the stretch is at its limit, the rotation's own next turn starts.
- Choosing an urgent job counts against the limit on a stretch of urgent turns.

**Warmup proves nothing**
- A process that was stopped at one look, and isn't at the next, counts as a resume.
- A job is restless just from when it has had two resumes that count as someone else's, in one turn and
  with no judgment between, to that turn's end.
- The warmup's clock starts anew at each resume of a job that isn't restless, each split, each change
  of turn, including one after a job finishes, and after Ctrl-Z. A restless job's resume isn't counted.
- Nothing that happens in the first `--warmup` on that clock, or in the look that sees the resume,
  counts toward a conflict or splits a group, then or later.
- After that, a faulting look is still warmup if all the pages that it fetched add to the most memory
  that the group is recorded to have held in this turn.
- A group is only split on a whole window after the warmup, in which a job that isn't restless had
  faults, and more of them than the count of its loads less its lost pages.
- Nothing is learned from a restless job that runs alone.

**Turns grow with their warmup**
- A warmup's cost is the time of its faulting looks, until the group is first judged. A split keeps
  that cost and the turn's clock, and adds the next warmup.
- A turn is over at `--max-turn`, when a whole window shows that its group is idle, or once the group
  has been judged and has had both `--min-turn` and ten times that cost.
- A busy turn isn't over until it has had both of those times, or `--max-turn`.
- So a busy turn with a costlier warmup never ends before a cheaper one does, unless the cheaper one's
  group is still waiting to be judged, as when a resume has restarted its warmup.

**Quitting resumes everything**
- Whether supervising returns or fails, every pause that worked is followed by a resume. Everything
  that's paused is also sent one before Ctrl-Z stops `turns`.
- A process stays on the list of paused ones until the system says that it's resumed or gone.
- The guardian is told of a process before it's paused, and told to forget it only once it's resumed
  or gone, or the pause failed. A new guardian is told of all that are paused, or supervising fails.
- The guardian reads each message as it was written, and resumes just the processes whose latest
  message was to hold them.
- The code that runs the turns, up to its last resume, makes no call that writes to standard output
  or error. It only queues lines.
- The guardian writes nothing until it has sent its last resume.

## What's only tested
**Looking at the jobs**
- Reading /proc, counting each job's faults and time, and the rate that makes a look faulting.
- That a job's processes are all found and kept, and that `turns` itself is never one.
- That looks come on time, and that the loop goes on until every job has finished. The whole loop runs
  on a fake machine whose processes fork, exit and are resumed by hand (src/supervisor.tests).

**Verdicts and turns**
- That thrashing is noticed at all, that the right groups are found, that jobs which run well are
  brought back together, and that turns get work done. These are tried on a model of a laptop with a
  slow disk (src/workloads.tests).
- That a group's faults are added up, so that any number of rivals on one disk take turns, and that jobs
  which only wait for the disk stay together (src/scheduler.tests).
- Counting loads and lost pages, and so telling loads from thrashing, even after a resume in the middle
  of a turn (src/loading.tests). test/verdicts.py tries these and the last with real faults.
- Recording the most memory that a group has held, that a slow warmup can outlast `--warmup`, and that
  a busy turn waits for its group to be judged.
- Part of telling `turns`' own resumes from someone else's, and part of keeping a restless job's faults
  from proving a conflict later on.
- That a group with a restless job is judged in good time, and gives up its turn.

**Adds**
- That a sound add is accepted, that a shell runs nothing until it's released, and that the two sides
  agree when the caller gives up.
- That an add leaves a trial of all the jobs as it was, that only one add joins between two judgments,
  and that an add keeps the groups that have been found (src/admission.tests).
- That rotations end and thrashing is noticed however often jobs are added. With urgent adds, that
  rotations end and skip nobody (src/urgency.tests).
- Getting `--next` from the command line to the scheduler, and that a job stays urgent just until it
  runs. Who goes next while an urgent job is waiting for a group's judgment, or when a turn ends because
  its jobs have finished.
- Which processes an added job has, which `--pid` is refused, what `--listen` does with its path, and
  that no caller holds up the turns or quitting (test/callers.py). A call from another user hasn't been
  tried.

**Pausing, quitting and output**
- That a job's processes don't notice each other's pauses, in shells and under `script`.
- That Ctrl-C and the other signals to quit end the supervising.
- Getting messages to the guardian, and its noticing that `turns` has ended or been stopped.
- That writing the queued lines holds nothing up.
- The summary's numbers, the exit codes, and when each warning is given.
- That real processes obey. The scripts in test/ use real signals and major faults, and also check
  blocked pipes, sockets and terminals, `stty tostop`, and the warnings about a job's shell or terminal.

## What's checked at run time
The command line's limits are checked on every run. So are the rule that an add leaves every unfinished
job with a live process, and any index or sum that the compiler couldn't prove safe. An index or a sum
that fails is a crash, after which the guardian resumes the jobs.
