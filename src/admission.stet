// Says when a job that's added to the run first gets to run. The scheduler carries that out.
//
// - If no earlier job is unfinished, it starts at once.
// - If the others are taking turns, it waits for the next rotation, or only for the next turn if
//   it's urgent.
// - Otherwise it joins the running group. That restarts the group's warmup, so only one add may
//   join between two judgments, and later ones wait for the next judgment as one add. If that
//   doesn't come in the next rotation's first turn either, the rota gives them turns of their own.
import ./rota { JobId, Rota }
import ./urgency { Urgency }

pub type Admission {
  first_added: JobId,  // This job and the later ones weren't there at the start.
  // The jobs of the one add that has joined the running group since it was last judged.
  pub readonly joined: List<JobId> = [],
  // The jobs of later adds, which are paused until that judgment.
  pub readonly waiting: Set<JobId> = Set(),
  pub readonly urgency: Urgency = Urgency.new(),
}

pub fn Admission.new(first_added: JobId) -> Admission { Admission { first_added } }

// The job waits until `place` finds it a place.
pub fn Admission.add(edit self, job: JobId, is_urgent: Bool) {
  @waiting.add(job)
  if is_urgent { @urgency.add(job) }
}

pub fn Admission.was_added(self, job: JobId) -> Bool { job >= @first_added }

// Returns the waiting jobs that join the running group now. If the others are taking turns, the
// waiting ones are left to the rota instead, which owes them a turn in its next rotation.
pub fn Admission.place(edit self, rota: Rota, is_taking_turns: Bool) -> List<JobId> {
  unfinished = rota.unfinished()
  jobs = unfinished.filter(job => @waiting.has(job))
  if jobs.size == unfinished.size {
    @joined.clear()  // They're a new group, which one add may still join.
  } else if jobs.is_empty() or is_taking_turns {
    @waiting.clear()
    return []
  } else if @joined.is_empty() {
    @joined = jobs
  } else {
    return []
  }

  @waiting.clear()
  jobs
}

// A job is only urgent until it first runs.
pub fn Admission.note_started(edit self, rota: Rota) { @urgency.update(rota) }

// Makes room for another add to join. Returns the group's jobs that joined it before this judgment.
pub fn Admission.note_judgment(edit self, group: [JobId]) -> List<JobId> {
  replace(edit @joined, []).filter(job => group.has(job))
}

// Call this as each turn ends. Returns the urgent job that takes the next, if one does.
pub fn Admission.choose_urgent(edit self, rota: Rota, is_taking_turns: Bool) -> JobId? {
  @urgency.update(rota)

  // If the running group would just go on, a job that's waiting to join it waits on.
  @urgency.choose(may_go: is_taking_turns or not rota.is_last_turn())
}

// Whether the job is still to join the running group, or to have its urgent turn. Until then, it
// isn't tried with others.
pub fn Admission.is_pending(self, job: JobId) -> Bool {
  @waiting.has(job) or @urgency.jobs.has(job)
}
