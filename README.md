# turns

Three jobs that don't fit in memory together can take far longer than three in a row, because each
keeps pushing the others' pages out to disk. `turns` notices that, learns which jobs run well
together, and gives each such group a long turn while the rest are paused. It's for Linux, and needs
no special rights.

## Running it
Build it with `stet release -o out/turns`, and put out/ on your PATH. Then give it each job as one
quoted shell command:

    turns './make-books.sh' './encode-recordings.sh' './make-thumbnails.sh'

For a job that's already running, write `--pid 1234` in place of a command. A job includes all the
processes that it starts.

**Leaving the shell of a `--pid` job while the job is paused can end it,** even after `disown`, because
Linux then sends it SIGHUP. Keep that shell open, or start the job under `nohup` or `setsid`. `turns`
doesn't prevent this, but warns of each such job at the start, even with `--quiet`.

**Ctrl-C resumes every job and quits. The jobs run on,** and the summary gives their pids. To end one
that `turns` started, run `kill -- -PID`. If `turns` is killed or crashes, a small guardian process
resumes the jobs. During Ctrl-Z, they all run. Output that nobody reads, as behind a pager or after
Ctrl-S, holds up neither the turns nor the resuming.

| Option | Default | What it sets |
|-|-|-|
| `--warmup` | 5s | The least time after a resume in which faults are only warmup |
| `--window` | 5s | How long a warm group is watched before it's judged |
| `--min-turn` | 30s | The length of a turn whose warmup is quick |
| `--max-turn` | 15m | The longest turn, however slow its warmup |
| `--fault-rate` | 10 | The fewest major faults a second that can be thrashing |
| `--quiet` | | No progress on standard error |

It exits with 0 if every command succeeded, 1 if one didn't, 2 for a wrong command line, and 3 if it
couldn't go on supervising or couldn't print the summary.

To see it work where there's plenty of memory, try these jobs, which drop their own pages whenever a
rival runs. From the project's folder:

    mkdir -p tmp/demo && cd tmp/demo && job='python3 ../../test/worker.py'
    turns --warmup 300ms --window 500ms --min-turn 1s "$job a 5 b" "$job b 5 a c" "$job c 5 b"

After a line for each job, the summary is like this. 100% is one processor.

                                       useful CPU  major faults/s
    jobs 1, 2 and 3 thrashed together          4%             565
    jobs 1 and 2 thrashed together             2%             376
    jobs 1 and 3 ran well together           197%               0
    taking turns                             113%              32

    12 turns took 12.2s, of which 0.7s went on warming up.
    Useful work went 28.8 times as fast as when jobs 1, 2 and 3 thrashed.

## How it decides
1. All jobs start together, and stay so unless one has many major faults and little useful
   processor time, which is time in user mode.
2. Faults are warmup for `--warmup` after a resume, and beyond that while the group's memory keeps
   growing with them. In thrashing, it doesn't grow.
3. A suspect group is broken up, and its jobs run alone. The conflict is proved if one of them did
   much worse in the group. A job that faults just as badly alone proves nothing.
4. Each rotation then tries groups two at a time, and keeps the merges that run well. A conflict is
   retried now and then, since jobs change.
5. A turn lasts ten times as long as its warmup took, between `--min-turn` and `--max-turn`. If its
   group is split, the jobs that run on keep the turn, and the warmups before and after both count.

## What's proved
- While any job is unfinished, the rota has at least one running.
- A rotation can't end until every unfinished job has had a turn in it.
- A look at the jobs that sees a resume, or covers any of the first `--warmup` of a turn or after a
  resume, teaches it nothing and splits no group, and isn't kept for a later judgment. Noticing
  resumes, and starting that clock for each turn, are only tested.
- The length that's worked out for a turn is within the two limits, and never falls as the warmup's
  cost rises. Unless its group is idle, a turn isn't found to be over before ten times that cost or
  `--max-turn`, whichever is less. Judging a group, which may split it, never sets back the turn's
  clock or lowers that cost. Measuring the cost, and changing turns at that time, are only tested.
- A job's process is paused only after the call that tells the guardian of it has succeeded.
- Pausing puts the process on a list. Whether supervising returns or fails, it sends a resume to
  every process on that list. That nothing leaves the list too early is only tested.
- The code that runs the turns, up to its last resume, makes no call that writes to standard output
  or error. It only queues lines. That writing them holds nothing up is only tested.
- The guardian writes nothing until it has sent its last resume.
- The only signals that `turns` sends to a process by its pid are those that pause and resume.

## What's only tested
That the real processes follow the rota, which processes belong to a job, and the guardian's own work
are tested with fakes, and by the scripts in test/, which use real processes, signals and major
faults. Scripts also check blocked pipes, sockets and terminals, and the warning about a job's shell.
Finding the right groups, and finishing in good time, are tested on a model of a laptop with
a slow disk (src/laptop.tests). It hasn't been tried on a machine that's really short of memory.
