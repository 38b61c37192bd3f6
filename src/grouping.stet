// Divides the jobs into groups. Groups grow from single jobs by trial merges, two at a time, which
// takes far fewer bad turns than trying ever smaller parts of a group that thrashes.
import ./conflicts { Knowledge }
import ./rota { JobId }

// Both lists give each job's group a number. That's the id of a job that is, or finished, in the
// group, so no two groups have the same one.
pub type Grouping {
  pub readonly settled: List<Int>,
  // The same, with this rotation's trial merges.
  pub readonly planned: List<Int>,
}

// Starts with all of the jobs in one group.
pub fn Grouping.new(job_count: Size) -> Grouping {
  Grouping { settled: List.filled(job_count, 0), planned: List.filled(job_count, 0) }
}

// Adds a job after the last, in a group of its own.
pub fn Grouping.add(edit self) {
  @planned.push(@settled.size)
  @settled.push(@settled.size)
}

pub fn Grouping.join(edit self, jobs: [JobId], member: JobId) {
  for job in jobs {
    @settled[job] = @settled[member]
    @planned[job] = @planned[member]
  }
}

// Pairs each group with the first other one that it isn't known to conflict with.
pub fn Grouping.plan_trials(edit self, unfinished: [JobId], knowledge: Knowledge) {
  @planned = copy @settled
  var unpaired = unfinished.group_by(job => @settled[job]).values()
  while not unpaired.is_empty() {
    group = unpaired.remove(0)
    at = unpaired.find_where(other => knowledge.allows((copy group) + other)) else continue
    for job in unpaired.remove(at) { @planned[job] = @settled[group[0]] }
  }
}

pub fn Grouping.is_on_trial(self, group: [JobId]) -> Bool {
  group.any(job => @settled[job] != @settled[group[0]])
}

pub fn Grouping.keep_trial(edit self, group: [JobId]) {
  for job in group { @settled[job] = @planned[job] }
}

pub fn Grouping.undo_trial(edit self, group: [JobId]) {
  for job in group { @planned[job] = @settled[job] }
}

pub fn Grouping.break_up(edit self, group: [JobId]) {
  for job in group {
    @settled[job] = job
    @planned[job] = job
  }
}
