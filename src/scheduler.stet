// Decides which jobs run. It uses no ports: it's told what each job did, and answers with a group.
//
// All jobs start together. A group that seems to thrash is broken up, and each job's turn alone
// shows whether the group was to blame. Later rotations merge the groups that run well together.
// admission.stet says when the jobs that are added later come in.
import ./admission { Admission }
import ./conflicts { Knowledge, Window }
import ./grouping { Grouping }
import ./policy { Policy }
import ./rota { JobId, Rota, Standing }
import ./turn { Sample, Turn }
import ./usage { Usage }

// What one job has done since the last look.
pub data Reading {
  usage: Usage,
  resident_pages: Int = 0,
  has_resumed: Bool = false,
  was_disturbed: Bool = false,  // whether such a resume was someone else's doing
  has_finished: Bool = false,
}

pub type Verdict = runs_well | suspected | conflict

// A verdict on a group, and what its jobs did together in the window that it rests on.
pub data Finding { verdict: Verdict, jobs: List<JobId>, together: Usage }

// What one look has shown.
pub data News {
  findings: List<Finding> = [],
  warmup: Duration = 0s,  // how much the cost of the turn's warmup has grown, if that turn goes on
  // A job that has just spent a whole turn alone on fetching its memory, while others waited.
  short_of_time: JobId? = none,
}

// What can leave a turn with no judgment of the jobs that are running.
type Setback = split | job_ended(JobId) | turn_ended

pub type Scheduler {
  policy: Policy,
  pub readonly rota: Rota,
  pub readonly turn: Turn,
  grouping: Grouping,
  knowledge: Knowledge,
  pub readonly admission: Admission,
  // The groups that were broken up in this rotation, and haven't been proved to conflict.
  suspicions: List<Window> = [],
  // The jobs whose turn in this rotation had a setback, and has brought no judgment since.
  unjudged: Set<JobId> = Set(),
}
  claim @knowledge.policy == @policy

pub fn Scheduler.new(job_count: Size, policy: Policy) -> Scheduler {
  claim result.turn.is_fresh()

  Scheduler {
    policy,
    rota: Rota.new(job_count),
    turn: Turn.new(),
    grouping: Grouping.new(job_count),
    knowledge: Knowledge.new(policy),
    admission: Admission.new(first_added: job_count),
  }
}

// Whether the jobs would be running differently without a scheduler, or are being tried together
// again after that. Jobs that are only waiting to join the running group don't count.
pub fn Scheduler.is_taking_turns(self) -> Bool {
  @rota.paused().any(job => not @admission.waiting.has(job))
    or @grouping.is_on_trial(@rota.running())
}

// Takes in the jobs of one add, numbered on from the last.
pub fn Scheduler.add(edit self, count: Size, is_urgent: Bool = false) {
  claim @rota.standings.size == old @rota.standings.size + count
  claim @only_adds_to(old self)

  // If a job is paused for its turn, or an add has joined the running ones since they were last
  // judged, the turn goes on just as it was. The new jobs are owed a turn in the next rotation.
  claim if (old self).is_closed() {
    identical(@turn, old @turn) and every job, standing in @rota.standings {
      standing == ((old @rota).standings.get(job) else Standing.newcomer)
    }
  }

  // Only an urgent add makes a job urgent, and then all of its jobs are, unless they start at once.
  claim every job in @admission.urgency.jobs {
    (old @admission.urgency.jobs).has(job) or (is_urgent and job >= old @rota.standings.size)
  }

  claim every job in (old @rota.standings.size)..@rota.standings.size {
    if is_urgent and not @rota.is_running(job) { @admission.urgency.jobs.has(job) }
  }

  @admission.add(@rota.standings.size, count, is_urgent)
  @rota.add(count)
  for _ in 0..count { @grouping.add() }
  @place_waiting()
}

// Finds a place for the added jobs, unless they have to wait on. Call this after each look.
pub fn Scheduler.place_waiting(edit self) {
  claim rota.is_fair_step(old @rota, @rota) and rota.have_same_jobs(old @rota, @rota)
  claim @only_adds_to(old self)
  claim if (old self).is_closed() { @rota == old @rota and identical(@turn, old @turn) }
  claim if (old @admission.waiting).is_empty() { identical(self, old self) }
  claim every job in @admission.urgency.jobs { (old @admission.urgency.jobs).has(job) }
  claim every job in old @admission.urgency.jobs {
    @admission.urgency.jobs.has(job) or not @rota.is_unserved(job)
  }

  if @admission.waiting.is_empty() { return }
  jobs = @admission.place(@rota, @is_taking_turns())
  if not jobs.is_empty() { @join(jobs) }
}

// Whether a job is paused for its turn, or one add has already joined the running group.
spec fn Scheduler.is_closed(self) -> Bool {
  any job in 0..@rota.standings.size {
    @rota.is_unfinished(job)
      and not @admission.waiting.has(job)
      and (not @rota.is_running(job) or not @admission.joined.is_empty())
  }
}

// Nothing that was learned is lost, and the turn's clock isn't wound back, so no add can keep it
// from reaching --max-turn. If a job has started to run, its group warms up afresh.
pub spec fn Scheduler.only_adds_to(self, earlier: Scheduler) -> Bool {
  rota.only_adds(earlier.rota, @rota)
    and identical(@knowledge, earlier.knowledge)
    and identical(@suspicions, earlier.suspicions)
    and @turn.elapsed == earlier.turn.elapsed
    and @turn.warmup_cost == earlier.turn.warmup_cost
    and @turn.has_same_resumes_as(earlier.turn)
    and (@turn.is_cold()
      or (identical(@turn, earlier.turn) and @rota.runs_the_same_as(earlier.rota)))
}

fn Scheduler.join(edit self, jobs: [JobId]) {
  member = @rota.running().first() else return
  @grouping.join(jobs, member)
  @rota.join(jobs)
  @admission.note_started(@rota)
  @turn.join(is_shared: @rota.running() != [member])
}

// Starts the current turn again from its warmup.
pub fn Scheduler.restart_turn(edit self) {
  claim @turn.is_fresh() and @rota == old @rota

  @turn = Turn.new()
}

// Takes a reading for every job, and returns what was learned. The rota then says who runs next.
pub fn Scheduler.observe(edit self, readings: [Reading]) -> News {
  require readings.size == @rota.standings.size

  // No job is skipped, or taken out before it has finished.
  claim rota.is_fair_step(old @rota, @rota)
  claim are_taken_out(readings, old @rota, @rota)

  // Once the look has been weighed, the next turn starts if this one is over, and not otherwise.
  claim (Scheduler.weigh called) == has_survivor(old @rota, readings)
  claim every Scheduler.weigh(weighed, _, _) returned _ {
    rota.is_same_turn(old @rota, weighed.rota)
      and if weighed.turn.is_over(old @policy) {
        weighed.is_followed_by(@rota) and @turn.is_fresh()
      } else {
        identical(self, weighed)
      }
  }

  // Unless a window shows that its group is idle, a turn never ends before --min-turn.
  claim if has_survivor(old @rota, readings) and not rota.is_same_turn(old @rota, @rota) {
    (any reading in readings {
      (old @turn).elapsed + reading.usage.time >= (old @policy).min_turn
    }) or any Scheduler.weigh(weighed, _, _) returned _ { weighed.turn.is_idle }
  }

  // No turn is left running that has reached --max-turn.
  claim if has_survivor(old @rota, readings) {
    @turn.is_fresh() or @turn.elapsed < @policy.max_turn
  }

  // Every change of turn starts the clocks anew, including one after a job finishes.
  claim rota.is_same_turn(old @rota, @rota) or @turn.is_fresh()

  // So does a resume of any job that isn't restless, for the warmup's clock.
  claim if has_survivor(old @rota, readings) and saw_resume(old @turn, readings) {
    @turn.since_resume == 0s
  }

  // A look that sees such a resume, or begins within --warmup of one, teaches nothing, now or
  // later.
  claim if saw_resume(old @turn, readings) or (old @turn).since_resume < (old @policy).warmup {
    result.findings.is_empty()
      and @has_learned_nothing_since(old self)
      and (@turn.evidence.is_empty() or not (old @rota).standings.has(:running))
  }

  claim before Rota.split_turn(_, _) {
    not saw_resume(old @turn, readings) and (old @turn).since_resume >= (old @policy).warmup
  }

  // What's weighed is the readings of just the jobs that ran on, in the turn that they had.
  claim Scheduler.weigh.calls.size <= 1
  claim before Scheduler.weigh(unweighed, group, sample) {
    unweighed.turn.is_as_far_on_as(old @turn)
      and sample.saw_resume == saw_resume(old @turn, readings)
      and rota.is_ascending(group)
      and (every job: JobId { group.has(job) == is_survivor(job, old @rota, readings) })
      and sample.usages == group.map(job => readings[job].usage)
      and sample.resident_pages == group.sum(job => readings[job].resident_pages)
  }

  // Just the jobs that someone else has resumed twice with no judgment between are restless.
  claim before Scheduler.weigh(unweighed, _, _) {
    every job: JobId {
      unweighed.turn.restless.has(job) == is_restless(job, old @turn, readings)
        and unweighed.turn.disturbed.has(job)
          == ((old @turn).disturbed.has(job) or was_disturbed(job, readings))
    }
  }

  claim @policy == old @policy

  watched = @rota.running()
  @take_out_finished(readings)

  // If all that were watched have finished, the readings are from before the current turn.
  if watched.all(job => readings[job].has_finished) { return News {} }

  @turn.note_resumes(disturbed_jobs(readings))
  group = @rota.running()
  sample = Sample {
    usages: group.map(job => readings[job].usage),
    resident_pages: group.sum(job => readings[job].resident_pages),
    saw_resume: has_steady_resume(readings, @turn.restless),
    restless_faults: restless_faults(group, @turn.restless, readings),
  }

  spec unweighed = @rota
  earlier_cost = @turn.warmup_cost
  findings = @weigh(group, sample)
  proof rota.steps_join(old @rota, unweighed, @rota)
  if not @turn.is_over(@policy) {
    return News { findings, warmup: @turn.warmup_cost - earlier_cost }
  }

  short_of_time = @job_short_of_time()
  @note_setback(:turn_ended)
  urgent = @prepare_next_turn(@rota.unfinished())
  @rota.next_turn(@grouping.planned, urgent)
  News { findings, short_of_time }
}

fn disturbed_jobs(readings: [Reading]) -> Set<JobId> {
  claim every job: JobId { result.has(job) == was_disturbed(job, readings) }

  var jobs = Set<JobId>()
  for job, reading in readings {
    if reading.was_disturbed { jobs.add(job) }
  }

  jobs
}

fn has_steady_resume(readings: [Reading], restless: Set<JobId>) -> Bool {
  claim result == any job, reading in readings { reading.has_resumed and not restless.has(job) }

  for job, reading in readings {
    if reading.has_resumed and not restless.has(job) { return true }
  }

  false
}

fn restless_faults(group: [JobId], restless: Set<JobId>, readings: [Reading]) -> Size {
  group.sum(job => if restless.has(job) { readings[job].usage.major_faults } else { 0 })
}

// Whether a job was running, and has yet to finish.
spec fn is_survivor(job: Int, before: Rota, readings: [Reading]) -> Bool {
  before.is_running(job) and job < readings.size and not readings[job].has_finished
}

spec fn has_survivor(before: Rota, readings: [Reading]) -> Bool {
  any job in 0..readings.size { is_survivor(job, before, readings) }
}

spec fn was_disturbed(job: JobId, readings: [Reading]) -> Bool {
  job < readings.size and readings[job].was_disturbed
}

spec fn is_restless(job: JobId, before: Turn, readings: [Reading]) -> Bool {
  before.restless.has(job) or (before.disturbed.has(job) and was_disturbed(job, readings))
}

spec fn saw_resume(before: Turn, readings: [Reading]) -> Bool {
  any job, reading in readings {
    reading.has_resumed and not is_restless(job, before, readings)
  }
}

spec fn Scheduler.has_learned_nothing_since(self, earlier: Scheduler) -> Bool {
  @knowledge.adds_nothing_to(earlier.knowledge)
    and (@suspicions.is_empty() or identical(@suspicions, earlier.suspicions))
    and @grouping.settled == earlier.grouping.settled
}

// Whether this is the first of the urgent jobs that have yet to run, and there's room for its turn.
spec fn Scheduler.is_first_urgent(self, job: JobId) -> Bool {
  @admission.urgency.jobs.has(job)
    and @rota.is_unserved(job)
    and @admission.urgency.turns_left != 0
    and every other in @admission.urgency.jobs { job <= other or not @rota.is_unserved(other) }
}

// That job takes the next turn, though it needn't if it's waiting to join the running group.
// Otherwise the rotation goes on.
spec fn Scheduler.is_followed_by(self, next: Rota) -> Bool {
  (any job in @admission.urgency.jobs {
    @is_first_urgent(job) and rota.is_urgent_turn(@rota, next, job)
  })
    or (rota.is_next_turn(@rota, next) and every job in @admission.urgency.jobs {
      @admission.waiting.has(job) or not @is_first_urgent(job)
    })
}

// Just the jobs that have finished leave the rota.
pub spec fn are_taken_out(readings: [Reading], before: Rota, after: Rota) -> Bool {
  every job, reading in readings {
    after.is_unfinished(job) == (before.is_unfinished(job) and not reading.has_finished)
  }
}

fn Scheduler.take_out_finished(edit self, readings: [Reading]) {
  require readings.size == @rota.standings.size
  claim rota.is_fair_step(old @rota, @rota) and are_taken_out(readings, old @rota, @rota)
  claim rota.is_same_turn(old @rota, @rota) or @turn.is_fresh()
  claim if has_survivor(old @rota, readings) {
    rota.is_same_turn(old @rota, @rota)
      and @turn.is_as_far_on_as(old @turn)
      and @turn.has_same_resumes_as(old @turn)
  } else {
    @turn.is_fresh() or not (old @rota).standings.has(:running)
  }

  claim @has_learned_nothing_since(old self)
  claim @policy == old @policy

  for job, reading in readings {
    invariant rota.is_fair_step(old @rota, @rota) and @rota.rotation >= (old @rota).rotation
    invariant every other in 0..readings.size {
      @rota.is_unfinished(other)
        == ((old @rota).is_unfinished(other) and not (other < job and readings[other].has_finished))
    }

    invariant every other in 0..readings.size {
      if (old @rota).is_running(other) and @rota.is_unfinished(other) { @rota.is_running(other) }
    }

    invariant rota.is_same_turn(old @rota, @rota) or @turn.is_fresh()
    invariant if has_survivor(old @rota, readings) {
      rota.is_same_turn(old @rota, @rota)
        and @turn.is_as_far_on_as(old @turn)
        and @turn.has_same_resumes_as(old @turn)
    }

    invariant @turn.is_fresh()
      or @rota.standings.has(:running)
      or not (old @rota).standings.has(:running)
    invariant @has_learned_nothing_since(old self)

    if reading.has_finished and @rota.standings[job] != :finished { @finish(job) }
  }
}

fn Scheduler.finish(edit self, job: JobId) {
  var urgent: JobId? = none
  if @rota.running().all(other => other == job) {
    urgent = @prepare_next_turn(@rota.unfinished().filter(other => other != job))
  } else if @rota.standings[job] == :running {
    @turn.forget_members()
    @note_setback(:job_ended(job))
  }

  @rota.finish(job, @grouping.planned, urgent)
}

// Unless they're judged later in the turn, the running jobs may have to sit out the next rotation's
// trials. Otherwise a short --max-turn could leave them only in groups that thrash.
fn Scheduler.note_setback(edit self, setback: Setback) {
  sits_out = match setback {
    :split => true

    // That starts the window again, and there may be a new job to do so in every trial.
    :job_ended(job) => @admission.was_added(job) and not @turn.has_been_judged

    // A trial of all the jobs needs no rest, since it goes on in the next turn without a pause.
    :turn_ended => @grouping.is_on_trial(@rota.running()) and not @rota.paused().is_empty()
  }

  if sits_out { @unjudged.extend(@rota.running()) }
}

// Call this as a turn ends. A turn that's too short has only ever had one job.
fn Scheduler.job_short_of_time(self) -> JobId? {
  if not @turn.is_too_short(@policy) or @rota.paused().is_empty() { return none }
  @rota.running().first()
}

// Returns the urgent job that takes that turn, if one does.
fn Scheduler.prepare_next_turn(edit self, unfinished: [JobId]) -> JobId? {
  claim @turn.is_fresh() and @has_learned_nothing_since(old self)
  claim if result is some(job) {
    (old self).is_first_urgent(job)
  } else {
    every job in old @admission.urgency.jobs {
      @admission.waiting.has(job) or not (old self).is_first_urgent(job)
    }
  }

  @turn = Turn.new()
  urgent = @admission.choose_urgent(@rota, @is_taking_turns())
  if urgent is none and @rota.is_last_turn() {
    @suspicions.clear()
    @knowledge.start_rotation()
    rested = unfinished.filter(job => not (@unjudged.has(job) or @admission.is_pending(job)))
    @grouping.plan_trials(rested, @knowledge)
    @unjudged.clear()
  }

  urgent
}

fn Scheduler.weigh(edit self, group: [JobId], sample: Sample) -> List<Finding> {
  // During a warmup, nothing is learned and no group is split.
  claim if (old @turn).is_warmup(sample, old @policy) {
    result.is_empty()
      and @turn.evidence.is_empty()
      and identical(self, Scheduler { ..old self, turn: @turn })
  }

  claim rota.is_fair_step(old @rota, @rota) and rota.is_same_turn(old @rota, @rota)
  claim rota.have_same_jobs(old @rota, @rota)

  // Whatever is found, the turn's clock runs on, and no warmup that it has measured is lost.
  claim @turn.elapsed == (old @turn).elapsed + sample.time()
  claim if sample.time() >= 0s { @turn.warmup_cost >= (old @turn).warmup_cost }
  claim @turn.warmup_cost == (old @turn).cost_after(sample, old @policy)
  claim @turn.since_resume == 0s
    or (not sample.saw_resume and @turn.since_resume == (old @turn).since_resume + sample.time())
  claim identical(@turn.restless, (old @turn).restless)

  // A group is split only if its witnesses, taken together, were faulting in a whole window of
  // evidence. Otherwise the turn is left as that look made it.
  claim Turn.observe.calls.size == 1
  claim before Turn.observe(unobserved, given, policy) {
    identical(unobserved, old @turn) and given == sample and policy == old @policy
  }

  claim after Turn.observe(observed, _, _) returned window {
    (identical(@turn, observed) and @rota == old @rota)
      or (window is some(usages)
        and @turn.is_cold()
        and any Scheduler.judge(_, judged, _) returned _ {
          judged.shows_faults(old @policy)
            and identical(judged.restless, @turn.restless)
            and every member, used in judged.usages {
              any at, job in group { job == member and usages.get(at) == used }
            }
        })
  }

  // Nothing is learned from what a restless job does alone.
  claim if group is [job] and (old @turn).restless.has(job) {
    result.is_empty() and @has_learned_nothing_since(old self)
  }

  is_first_window = not @turn.has_been_judged
  usages = @turn.observe(sample, @policy) else return []
  @unjudged.retain(job => not group.has(job))
  joined = @admission.note_judgment(group)
  if group is [job] {
    if @turn.restless.has(job) { return [] }
    @knowledge.note_alone(job, usages[0])

    // By a later window, the job may have gone on to different work.
    return if is_first_window { @prove_suspicions(job) } else { [] }
  }

  var window = Window { usages: Map(), restless: @turn.restless }
  for at, job in group {
    invariant every member, used in window.usages {
      any place in 0..at { group[place] == member and usages.get(place) == used }
    }

    window.usages[job] = usages[at]
  }

  [finding(@judge(window, joined), window)]
}

// The jobs that have just `joined` the group are on trial in it, like the halves of a merge.
fn Scheduler.judge(edit self, window: Window, joined: [JobId]) -> Verdict {
  claim if result == :runs_well {
    identical(@turn, old @turn) and @rota == old @rota
  } else {
    @turn.is_cold() and window.shows_faults(old @policy)
  }

  group = window.jobs()
  if not @knowledge.is_suspect(window) {
    @grouping.keep_trial(group)
    @knowledge.note_runs_well(group)
    return :runs_well
  }

  // A group that used to run well has a job that has changed, so its jobs are measured again.
  is_trial = @grouping.is_on_trial(group) or not joined.is_empty()
  is_proved = is_trial and group.any(job => @knowledge.is_proved_by(window, job))
  if is_proved {
    @knowledge.note_conflict(group)
    @grouping.undo_trial(group)
    @grouping.break_up(joined)
  } else {
    @suspicions.push(window)
    @grouping.break_up(group)
  }

  @rota.split_turn(@grouping.planned)
  @turn.split()
  @note_setback(:split)
  if is_proved { :conflict } else { :suspected }
}

fn Scheduler.prove_suspicions(edit self, job: JobId) -> List<Finding> {
  var findings = List<Finding>()
  for window in replace(edit @suspicions, []) {
    if @knowledge.is_proved_by(window, job) {
      @knowledge.note_conflict(window.jobs())
      findings.push(finding(:conflict, window))
    } else {
      @suspicions.push(window)
    }
  }

  findings
}

fn finding(verdict: Verdict, window: Window) -> Finding {
  Finding { verdict, jobs: window.jobs(), together: usage.combined(window.usages.values()) }
}
