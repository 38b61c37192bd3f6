// Decides which jobs run. It uses no ports: it's told what each job did, and answers with a group.
//
// All jobs start together. A group that seems to thrash is broken up, and each job's turn alone
// shows whether the group was to blame. Later rotations merge the groups that run well together.
import ./conflicts { Knowledge, Window }
import ./grouping { Grouping }
import ./policy { Policy }
import ./rota { JobId, Rota }
import ./turn { Sample, Turn }
import ./usage { Usage }

// What one job has done since the last look.
pub data Reading {
  usage: Usage,
  resident_pages: Int = 0,
  has_resumed: Bool = false,
  has_finished: Bool = false,
}

pub type Verdict = runs_well | suspected | conflict

// A verdict on a group, and what its jobs did together in the window that it rests on.
pub data Finding { verdict: Verdict, jobs: List<JobId>, together: Usage }

pub type Scheduler {
  policy: Policy,
  pub readonly rota: Rota,
  pub readonly turn: Turn,
  grouping: Grouping,
  knowledge: Knowledge,
  // The groups that were broken up in this rotation, and haven't been proved to conflict.
  suspicions: List<Window> = [],
  // The jobs that ran on after a split in this rotation, and haven't been judged since. They sit
  // out the next trials, or a short --max-turn could leave them running only in groups that thrash.
  unjudged: List<JobId> = [],
}

pub fn Scheduler.new(job_count: Size, policy: Policy) -> Scheduler {
  Scheduler {
    policy,
    rota: Rota.new(job_count),
    turn: Turn.new(),
    grouping: Grouping.new(job_count),
    knowledge: Knowledge.new(policy),
  }
}

// Whether the jobs would be running differently without a scheduler, or are being tried together
// again after that.
pub fn Scheduler.is_taking_turns(self) -> Bool {
  @rota.running() != @rota.unfinished() or @grouping.is_on_trial(@rota.running())
}

// Starts the current turn again from its warmup.
pub fn Scheduler.restart_turn(edit self) { @turn = Turn.new() }

// Takes a reading for every job, and returns what was learned. The rota then says who runs next.
pub fn Scheduler.observe(edit self, readings: [Reading]) -> List<Finding> {
  require readings.size == @rota.standings.size

  watched = @rota.running()
  for job in @rota.unfinished() {
    if readings[job].has_finished { @finish(job) }
  }

  // If all that were watched have finished, the readings are from before the current turn.
  if watched.all(job => readings[job].has_finished) { return [] }

  group = @rota.running()
  sample = Sample {
    usages: group.map(job => readings[job].usage),
    resident_pages: group.sum(job => readings[job].resident_pages),
    saw_resume: readings.any(reading => reading.has_resumed),
  }

  findings = @weigh(group, sample)
  if @turn.is_over(@policy) {
    @prepare_next_turn(@rota.unfinished())
    @rota.next_turn(@grouping.planned)
  }

  findings
}

fn Scheduler.finish(edit self, job: JobId) {
  if @rota.running() == [job] {
    @prepare_next_turn(@rota.unfinished().filter(other => other != job))
  } else if @rota.standings[job] == :running {
    @turn.forget_members()
  }

  @rota.finish(job, @grouping.planned)
}

fn Scheduler.prepare_next_turn(edit self, unfinished: [JobId]) {
  @turn = Turn.new()
  if @rota.is_last_turn() {
    @suspicions.clear()
    @knowledge.start_rotation()
    @grouping.plan_trials(unfinished.filter(job => not @unjudged.has(job)), @knowledge)
    @unjudged.clear()
  }
}

fn Scheduler.weigh(edit self, group: [JobId], sample: Sample) -> List<Finding> {
  // During a warmup, nothing is learned and no group is split.
  claim if (old @turn).is_warmup(sample, old @policy) {
    result.is_empty() and identical(self, Scheduler { ..old self, turn: @turn })
  }

  // Whatever is found, the turn's clock runs on, and no warmup that it has measured is lost.
  claim @turn.elapsed == (old @turn).elapsed + sample.time()
  claim if sample.time() >= 0s { @turn.warmup_cost >= (old @turn).warmup_cost }

  is_first_window = not @turn.has_been_judged
  usages = @turn.observe(sample, @policy) else return []
  @unjudged.retain(job => not group.has(job))
  if group is [job] {
    @knowledge.note_alone(job, usages[0])

    // By a later window, the job may have gone on to different work.
    return if is_first_window { @prove_suspicions(job) } else { [] }
  }

  var window = Map<JobId, Usage>()
  for at, job in group { window[job] = usages[at] }
  [finding(@judge(window), window)]
}

fn Scheduler.judge(edit self, window: Window) -> Verdict {
  group = window.keys()
  if not @knowledge.is_suspect(window) {
    @grouping.keep_trial(group)
    @knowledge.note_runs_well(group)
    return :runs_well
  }

  // A group that used to run well has a job that has changed, so its jobs are measured again.
  is_proved =
    @grouping.is_on_trial(group) and group.any(job => @knowledge.is_proved_by(window, job))
  if is_proved {
    @knowledge.note_conflict(group)
    @grouping.undo_trial(group)
  } else {
    @suspicions.push(window)
    @grouping.break_up(group)
  }

  @rota.split_turn(@grouping.planned)
  @turn.split()
  @unjudged.extend(@rota.running())
  if is_proved { :conflict } else { :suspected }
}

fn Scheduler.prove_suspicions(edit self, job: JobId) -> List<Finding> {
  var findings = List<Finding>()
  for window in replace(edit @suspicions, []) {
    if @knowledge.is_proved_by(window, job) {
      @knowledge.note_conflict(window.keys())
      findings.push(finding(:conflict, window))
    } else {
      @suspicions.push(window)
    }
  }

  findings
}

fn finding(verdict: Verdict, window: Window) -> Finding {
  Finding { verdict, jobs: window.keys(), together: usage.combined(window.values()) }
}
