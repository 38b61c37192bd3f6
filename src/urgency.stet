// Keeps the jobs that were added with --next, until they've run.
import ./rota { JobId, Rota }

pub type Urgency { pub readonly jobs: Set<JobId> = Set() }

pub fn Urgency.new() -> Urgency { Urgency {} }
pub fn Urgency.add(edit self, job: JobId) { @jobs.add(job) }

// Forgets the jobs that have got to run, or have finished.
pub fn Urgency.update(edit self, rota: Rota) {
  @jobs.retain(job => rota.standings[job] is :newcomer | :due)
}

// Call this as each turn ends. Returns the job that takes the next, unless that's the rotation's.
pub fn Urgency.choose(self, may_go: Bool) -> JobId? {
  if may_go { @jobs.keys().min() } else { none }
}
