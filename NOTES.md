# Notes

## Open questions
- **Should quitting also end the jobs?** The spec only says that it resumes them. So they run on,
  even those that this program started, since ending them could lose hours of work.
- **How are jobs named?** The spec doesn't say. A job is a shell command to start, or a process
  that's already running, along with the processes that it starts.
- **How long is "just after a job resumes"?** It's taken to be a fixed time, and beyond that for as
  long as the pages that the group fetches stay in memory.

## Rules that must always hold
1. While any job is unfinished, at least one is allowed to run.
2. Every unfinished job gets a turn in each rotation.
3. Faults just after a job resumes are warmup, and never prove a conflict.
4. Quitting resumes everything that this program paused, however it's made to quit.
5. Only the jobs' own processes are paused, none is ever ended, and one that someone else stopped is
   left stopped.
6. Jobs that run well together aren't kept apart.
7. A costlier warmup never gets a shorter turn.
