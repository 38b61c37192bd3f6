// Keeps the jobs that were added with --next until they've run, and says when one goes ahead.
import ./rota { JobId, Rota }

// A stretch of urgent turns has room for the jobs that are waiting as it begins, and this many
// more. With no limit, jobs that were added in each other's turns could keep the rest out for good.
const spare_turns = 3

pub type Urgency {
  pub readonly jobs: Set<JobId> = Set(),
  // How many more turns the current stretch has room for, if this is one of its turns.
  pub readonly turns_left: Size? = none,
}

pub fn Urgency.new() -> Urgency { Urgency {} }
pub fn Urgency.add(edit self, job: JobId) { @jobs.add(job) }

// Forgets the jobs that have got to run, or have finished.
pub fn Urgency.update(edit self, rota: Rota) {
  claim every job: JobId {
    @jobs.has(job) == ((old @jobs).has(job) and rota.is_unserved(job))
  }

  claim @turns_left == old @turns_left

  @jobs.retain(job => rota.standings[job] is :newcomer | :due)
}

// Call this as each turn ends. Returns the job that takes the next, unless that's the rotation's.
pub fn Urgency.choose(edit self, may_go: Bool) -> JobId? {
  claim (result is not none) == (may_go and not @jobs.is_empty() and old @turns_left != 0)
  claim if result is some(job) {
    @jobs.has(job) and every other in @jobs { job <= other }
  }

  claim identical(@jobs, old @jobs)

  // Each urgent turn uses up some of its stretch's room, and only a turn of the rotation renews
  // that.
  claim if result is none {
    @turns_left is none
  } else {
    @turns_left == ((old @turns_left) else (@jobs.size + 3)) - 1
  }

  room = @turns_left.take() else (@jobs.size + spare_turns)
  if not may_go or room == 0 { return none }
  job = try @jobs.keys().min()
  @turns_left = room - 1
  job
}
