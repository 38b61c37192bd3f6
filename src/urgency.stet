// Keeps the jobs that were added with --next until they've run, and says when one goes ahead.
import ./rota { JobId, Rota }

// A stretch of urgent turns has room for the jobs that are waiting as it begins, and this many
// more. With no limit, jobs that were added in each other's turns could keep the rest out for good.
const spare_turns = 3

pub type Urgency {
  pub readonly jobs: Set<JobId> = Set(),
  // How many more turns the current stretch has room for, if this is one of its turns.
  pub readonly turns_left: Size? = none,
}

pub fn Urgency.new() -> Urgency { Urgency {} }
pub fn Urgency.add(edit self, job: JobId) { @jobs.add(job) }

// Forgets the jobs that have got to run, or have finished.
pub fn Urgency.update(edit self, rota: Rota) {
  @jobs.retain(job => rota.standings[job] is :newcomer | :due)
}

// Call this as each turn ends. Returns the job that takes the next, unless that's the rotation's.
pub fn Urgency.choose(edit self, may_go: Bool) -> JobId? {
  room = @turns_left.take() else (@jobs.size + spare_turns)
  if not may_go or room == 0 { return none }
  job = try @jobs.keys().min()
  @turns_left = room - 1
  job
}
