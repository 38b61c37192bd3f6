// Says when a job that's added to the run first gets to run. The scheduler carries that out.
//
// - If no earlier job is unfinished, it starts at once.
// - If the others are taking turns, it waits for the next rotation, or only for the next turn if
//   it's urgent.
// - Otherwise it joins the running group. That restarts the group's warmup, so only one add may
//   join between two judgments, and later ones wait for the next judgment as one add. If that
//   doesn't come in the next rotation's first turn either, the rota gives them turns of their own.
import ./rota { JobId, Rota }
import ./urgency { Urgency }

pub type Admission {
  first_added: JobId,  // This job and the later ones weren't there at the start.
  // The jobs of the one add that has joined the running group since it was last judged.
  pub readonly joined: List<JobId> = [],
  // The jobs of later adds, which are paused until that judgment.
  pub readonly waiting: Set<JobId> = Set(),
  pub readonly urgency: Urgency = Urgency.new(),
}

pub fn Admission.new(first_added: JobId) -> Admission { Admission { first_added } }

// Takes in the jobs of one add, which wait until `place` finds them a place.
pub fn Admission.add(edit self, first: JobId, count: Size, is_urgent: Bool) {
  claim @joined == old @joined
  claim every job: JobId {
    is_new = first <= job < first + count
    @waiting.has(job) == ((old @waiting).has(job) or is_new)
      and @urgency.jobs.has(job) == ((old @urgency.jobs).has(job) or (is_urgent and is_new))
  }

  for job in first..first + count {
    @waiting.add(job)
    if is_urgent { @urgency.add(job) }
  }
}

pub fn Admission.was_added(self, job: JobId) -> Bool { job >= @first_added }

// Returns the waiting jobs that join the running group now. If the others are taking turns, the
// waiting ones are left to the rota instead, which owes them a turn in its next rotation.
pub fn Admission.place(edit self, rota: Rota, is_taking_turns: Bool) -> List<JobId> {
  // Beside an earlier job, none joins while the jobs take turns, or once one add has joined.
  claim every job in 0..rota.standings.size {
    if rota.is_unfinished(job) and not (old @waiting).has(job) {
      result.is_empty() or (not is_taking_turns and (old @joined).is_empty())
    }
  }

  unfinished = rota.unfinished()
  jobs = unfinished.filter(job => @waiting.has(job))
  if jobs.size == unfinished.size {
    @joined.clear()  // They're a new group, which one add may still join.
  } else if jobs.is_empty() or is_taking_turns {
    @waiting.clear()
    return []
  } else if @joined.is_empty() {
    @joined = jobs
  } else {
    return []
  }

  @waiting.clear()
  jobs
}

// A job is only urgent until it first runs.
pub fn Admission.note_started(edit self, rota: Rota) { @urgency.update(rota) }

// Makes room for another add to join. Returns the group's jobs that joined it before this judgment.
pub fn Admission.note_judgment(edit self, group: [JobId]) -> List<JobId> {
  replace(edit @joined, []).filter(job => group.has(job))
}

// Call this as each turn ends. Returns the urgent job that takes the next, if one does.
pub fn Admission.choose_urgent(edit self, rota: Rota, is_taking_turns: Bool) -> JobId? {
  @urgency.update(rota)

  // If the running group would just go on, a job that's waiting to join it waits on.
  @urgency.choose(may_go: is_taking_turns or not rota.is_last_turn())
}

// Whether the job is still to join the running group, or to have its urgent turn. Until then, it
// isn't tried with others.
pub fn Admission.is_pending(self, job: JobId) -> Bool {
  @waiting.has(job) or @urgency.jobs.has(job)
}
