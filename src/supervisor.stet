// The main loop, which looks at the jobs several times in each window.
import exec
import tasks
import ./jobs { Job }
import ./launch
import ./policy { Policy }
import ./processes
import ./rota { JobId }
import ./summary { Summary }

const looks_per_window = 5

pub type Supervisor {
  policy: Policy,
  jobs: List<Job> = [],
  children: Map<JobId, exec.ChildId> = Map(),
  pub readonly summary: Summary = Summary.new(),
  last_look: MonotonicTime,
}

pub fn Supervisor.new(policy: Policy) -> Supervisor {
  Supervisor { policy, last_look: Clock.monotonic() }
}

pub fn Supervisor.start(edit self, command_line: Str) {
  child = launch.start(command_line)
  pid = Exec.pid(child)
  @children[@jobs.size] = child
  @jobs.push(Job.of_session(pid))
  @summary.add_job(command_line, pid)
}

// Returns when every job has finished.
pub fn Supervisor.run(edit self) {
  loop {
    @look()
    if @jobs.all(job => job.has_finished) { return }
    _ = tasks.sleep(@policy.window / looks_per_window)
  }
}

fn Supervisor.look(edit self) {
  table = processes.read_table()
  now = Clock.monotonic()
  readings = jobs.refresh(edit @jobs, table, now - replace(edit @last_look, now))
  @summary.record(readings)
  for job, reading in readings {
    if reading.has_finished and @children.swap_remove(job) is some(child) {
      @summary.record_outcome(job, launch.collect(child))
    }
  }
}
