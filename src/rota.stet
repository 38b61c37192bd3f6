// Keeps track of whose turn it is. Its callers choose the groups, and the rules here hold whatever
// they choose.

// A job's position in the list of all jobs.
pub type JobId = Size

// Where a job stands in the current rotation. Only a `running` job is allowed to run. A `newcomer`
// was added during this rotation, and is first owed a turn in the next.
pub type Standing = newcomer | due | running | served | finished

pub type Rota { pub readonly standings: List<Standing>, pub readonly rotation: Int = 0 }
  // While any job is unfinished, at least one is allowed to run.
  claim @standings.has(:running) or @standings.all(standing => standing == :finished)

// Starts with every job running.
pub fn Rota.new(job_count: Size) -> Rota {
  claim result.standings.size == job_count
  claim result.standings.all(standing => standing == :running)

  Rota { standings: List.filled(job_count, Standing.running) }
}

pub spec fn Rota.is_running(self, job: Int) -> Bool {
  0 <= job < @standings.size and @standings[job] == :running
}

pub spec fn Rota.is_unfinished(self, job: Int) -> Bool {
  0 <= job < @standings.size and @standings[job] != :finished
}

// Whether a job is paused, and has yet to have a turn in this rotation.
pub spec fn Rota.is_unserved(self, job: Int) -> Bool {
  0 <= job < @standings.size and @standings[job] is :newcomer | :due
}

pub spec fn Rota.runs_the_same_as(self, other: Rota) -> Bool {
  every job: JobId { @is_running(job) == other.is_running(job) }
}

pub fn Rota.running(self) -> List<JobId> {
  claim every job: JobId { result.has(job) == @is_running(job) }
  claim is_ascending(result)

  // Nobody is listed only once everybody has finished.
  claim result.is_empty() == @standings.all(standing => standing == :finished)

  @jobs_where(standing => standing == :running)
}

pub fn Rota.unfinished(self) -> List<JobId> {
  claim every job: JobId { result.has(job) == @is_unfinished(job) }
  claim is_ascending(result)

  @jobs_where(standing => standing != :finished)
}

pub fn Rota.paused(self) -> List<JobId> {
  claim every job: JobId {
    result.has(job) == (@is_unfinished(job) and not @is_running(job))
  }

  @jobs_where(standing => standing is :newcomer | :due | :served)
}

pub spec fn is_ascending(jobs: [JobId]) -> Bool {
  every later in 0..jobs.size {
    every earlier in 0..later { jobs[earlier] < jobs[later] }
  }
}

pub fn Rota.is_last_turn(self) -> Bool { not @standings.has(:due) }

fn Rota.jobs_where(self, is_wanted: fn(Standing) -> Bool) -> List<JobId> {
  var jobs = List<JobId>()
  for job, standing in @standings {
    if is_wanted(standing) { jobs.push(job) }
  }

  jobs
}

// Ends the current turn and starts the next. Jobs that have the same number in `groups` share a
// turn. An `urgent` job goes ahead of them all, by itself.
pub fn Rota.next_turn(edit self, groups: [Int], urgent: JobId? = none) {
  require groups.size == @standings.size
  proved require if urgent is some(job) { @is_unserved(job) }
  claim is_fair_step(old self, self)
  claim if urgent is some(job) {
    is_urgent_turn(old self, self, job)
  } else {
    is_next_turn(old self, self)
  }

  claim have_same_jobs(old self, self)

  self = after_turn(@standings, @rotation, groups, urgent)
}

// Goes on with only one of the groups that the running jobs have now been split into. The others
// get turns of their own later in this rotation.
pub fn Rota.split_turn(edit self, groups: [Int]) {
  require groups.size == @standings.size
  claim is_fair_step(old self, self) and is_same_turn(old self, self)
  claim have_same_jobs(old self, self)
  claim every job in 0..@standings.size {
    @standings[job] == (old @standings)[job]
      or ((old @standings)[job] == :running and @standings[job] == :due)
  }

  first = @standings.find(:running) else return
  standings = List.filled_by(@standings.size, job => {
    if @standings[job] == :running and groups[job] != groups[first] {
      Standing.due
    } else {
      @standings[job]
    }
  })

  @standings = standings
}

// Adds jobs after the last. They start at once if there's nobody else to run.
pub fn Rota.add(edit self, count: Size) {
  claim @rotation == old @rotation and @standings.size == old @standings.size + count
  claim every job, standing in @standings {
    first = if (old @standings).has(:running) { Standing.newcomer } else { Standing.running }
    standing == ((old @standings).get(job) else first)
  }

  standing = if @standings.has(:running) { Standing.newcomer } else { Standing.running }
  @standings.grow_by(count, standing)
}

// Lets these jobs share the current turn, unless they've had one in this rotation.
pub fn Rota.join(edit self, jobs: [JobId]) {
  claim is_fair_step(old self, self) and have_same_jobs(old self, self)
  claim @rotation == old @rotation
  claim every job, standing in old @standings {
    @standings[job]
      == if jobs.has(job) and standing is :newcomer | :due { :running } else { standing }
  }

  standings = List.filled_by(@standings.size, job => {
    if jobs.has(job) and @standings[job] is :newcomer | :due {
      Standing.running
    } else {
      @standings[job]
    }
  })

  @standings = standings
}

// Takes a job out for good. If it was the only one running, the next turn starts.
pub fn Rota.finish(edit self, finished: JobId, groups: [Int], urgent: JobId? = none) {
  require finished < @standings.size and groups.size == @standings.size
  proved require if urgent is some(job) { @is_unserved(job) and job != finished }
  claim is_fair_step(old self, self)
  claim every job in 0..@standings.size {
    (@standings[job] == :finished) == (job == finished or (old @standings)[job] == :finished)
  }

  // The others that were running run on, and only if there are none does another start.
  claim @rotation >= old @rotation
  claim if any job in 0..@standings.size { job != finished and (old self).is_running(job) } {
    @rotation == old @rotation and @standings == (old @standings).with_item_at(finished, :finished)
  }

  var standings = copy @standings
  standings[finished] = :finished
  self = if standings.has(:running) {
    Rota { standings, rotation: @rotation }
  } else {
    after_turn(standings, @rotation, groups, urgent)
  }
}

fn after_turn(standings: [Standing], rotation: Int, groups: [Int], urgent: JobId?) -> Rota {
  if urgent is some(job) {
    var next = standings.map(standing => between_turns(standing, is_new_rotation: false))
    next[job] = :running
    return Rota { standings: next, rotation }
  }

  is_new_rotation = not standings.has(:due)
  waiting = standings.map(standing => between_turns(standing, is_new_rotation))
  Rota {
    standings: with_first_group_running(waiting, groups),
    rotation: if is_new_rotation { rotation + 1 } else { rotation },
  }
}

table between_turns(standing: Standing, is_new_rotation: Bool) -> Standing {
  :finished           | _     => :finished
  :due                | _     => :due
  _                   | true  => :due
  :newcomer           | false => :newcomer
  :running or :served | false => :served
}

fn with_first_group_running(standings: [Standing], groups: [Int]) -> List<Standing> {
  first = standings.find(:due) else return copy standings
  started = List.filled_by(standings.size, job => {
    if standings[job] == :due and groups[job] == groups[first] {
      Standing.running
    } else {
      standings[job]
    }
  })

  prove started[first] == :running
  started
}

// The rotation ends as soon as nobody is due. Until then, each turn goes to jobs that are, and
// those that were running have been served.
pub spec fn is_next_turn(before: Rota, after: Rota) -> Bool {
  if not before.standings.has(:due) { return after.rotation == before.rotation + 1 }
  after.rotation == before.rotation and every job, standing in before.standings {
    (standing == :due or not after.is_running(job))
      and (standing != :running or after.standings.get(job) == :served)
  }
}

// This job runs by itself. Those that were running have been served, and the rest of the rotation
// is left as it was.
pub spec fn is_urgent_turn(before: Rota, after: Rota, urgent: JobId) -> Bool {
  after.rotation == before.rotation
    and after.is_running(urgent)
    and every job, standing in before.standings {
      job == urgent
        or after.standings.get(job) == if standing == :running { Standing.served } else { standing }
    }
}

// No job has started a turn or been counted as served, though some may have left this turn.
pub spec fn is_same_turn(before: Rota, after: Rota) -> Bool {
  after.rotation == before.rotation and every job, standing in after.standings {
    if standing is :running | :served { before.standings.get(job) == standing }
  }
}

// Any further jobs are unfinished. The others stand as they did, unless they've joined the turn
// before having had one in this rotation.
pub spec fn only_adds(before: Rota, after: Rota) -> Bool {
  after.rotation == before.rotation
    and after.standings.size >= before.standings.size
    and every job, standing in after.standings {
      was = before.standings.get(job) else Standing.newcomer
      standing == was or (standing == :running and was is :newcomer | :due)
    }
}

pub spec fn have_same_jobs(before: Rota, after: Rota) -> Bool {
  every job in 0..before.standings.size { after.is_unfinished(job) == before.is_unfinished(job) }
}

// No job is skipped. One that's due stays due until it runs or finishes, and a rotation can't end
// before then. One that's been served waits for the next rotation, which owes every unfinished job
// a turn, newcomers too.
pub spec fn is_fair_step(before: Rota, after: Rota) -> Bool {
  after.standings.size == before.standings.size and every job in 0..before.standings.size {
    if after.rotation == before.rotation {
      (before.standings[job] != :due or after.standings[job] != :served)
        and (before.standings[job] == :newcomer or after.standings[job] != :newcomer)
        and (before.standings[job] != :served or after.standings[job] is :served | :finished)
    } else {
      after.standings[job] == :finished
        or (before.standings[job] != :due and after.standings[job] is :due | :running)
    }
  }
}

// Any number of steps within a turn, and then one more, are fair as a whole.
pub proof fn steps_join(first: Rota, second: Rota, third: Rota) {
  require is_fair_step(first, second) and is_same_turn(first, second)
  require is_fair_step(second, third) and have_same_jobs(second, third)
  claim is_fair_step(first, third)
  claim if is_same_turn(second, third) { is_same_turn(first, third) }
}
