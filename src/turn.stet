// Follows one group through one turn. It tells warmup from evidence, and decides how long the turn
// lasts.
import ./loading
import ./policy { Policy }
import ./rota { JobId }
import ./usage { Usage }

// A turn lasts this many times as long as its warmup, so a tenth of it at most is lost to that.
const turn_per_warmup = 10

// One look at the running group.
pub data Sample {
  usages: List<Usage>,        // what each of its jobs has done since the last look
  resident_pages: Int,        // how much all of them have in memory now
  saw_resume: Bool = false,   // whether a job that isn't restless has resumed since the last look
  restless_faults: Size = 0,  // how many of the major faults were those of restless jobs
}

pub spec fn Sample.total(self) -> Usage { usage.combined(@usages) }
pub spec fn Sample.time(self) -> Duration { @usages.last()?.time else 0s }

pub type Turn {
  pub readonly elapsed: Duration = 0s,
  pub readonly since_resume: Duration = 0s,
  // The time that the group spent fetching pages before it was first judged, and again after each
  // split or join.
  pub readonly warmup_cost: Duration = 0s,
  pub readonly has_been_judged: Bool = false,
  // What each job has done since the last warmup or judgment.
  pub readonly evidence: List<Usage> = [],
  peak_resident_pages: Int = 0,
  // What the group has done since the latest look at which it was refilling its memory.
  since_refill: Usage? = none,
  has_been_shared: Bool = false,       // by more than one job
  pub readonly is_idle: Bool = false,  // in the latest window
  // The jobs that someone else has resumed since the group was last judged.
  pub readonly disturbed: Set<JobId> = Set(),
  // Those that were then resumed again, as under cpulimit. Waiting out each of their warmups could
  // take for ever, so their faults are set aside instead, for the rest of the turn.
  pub readonly restless: Set<JobId> = Set(),
}

pub fn Turn.new() -> Turn {
  claim result.is_fresh()

  Turn {}
}

// Both clocks are at zero, and nothing is left of an earlier turn.
pub spec fn Turn.is_fresh(self) -> Bool {
  @elapsed == 0s
    and @warmup_cost == 0s
    and @is_cold()
    and @disturbed.is_empty()
    and @restless.is_empty()
}

// A whole warmup and a whole window have to pass before the group is judged.
pub spec fn Turn.is_cold(self) -> Bool {
  @since_resume == 0s and @evidence.is_empty() and not @has_been_judged and not @is_idle
}

pub spec fn Turn.is_as_far_on_as(self, other: Turn) -> Bool {
  @elapsed == other.elapsed
    and @since_resume == other.since_resume
    and @warmup_cost == other.warmup_cost
    and @has_been_judged == other.has_been_judged
    and @is_idle == other.is_idle
}

pub fn Turn.is_new(self) -> Bool { @elapsed == 0s }

pub spec fn Turn.has_same_resumes_as(self, other: Turn) -> Bool {
  identical(@disturbed, other.disturbed) and identical(@restless, other.restless)
}

// Takes note of the jobs that someone else has resumed since the last look.
pub fn Turn.note_resumes(edit self, jobs: Set<JobId>) {
  claim every job: JobId {
    @disturbed.has(job) == ((old @disturbed).has(job) or jobs.has(job))
      and @restless.has(job)
        == ((old @restless).has(job) or ((old @disturbed).has(job) and jobs.has(job)))
  }

  claim identical(self, Turn { ..old self, disturbed: @disturbed, restless: @restless })

  @restless.add_all(jobs.intersection(@disturbed))
  @disturbed.add_all(jobs)
}

pub fn Turn.is_warmup(self, sample: Sample, policy: Policy) -> Bool {
  claim if sample.saw_resume or @since_resume < policy.warmup { result }

  // Beyond that, only faults put off a group's judgment, and they do if the fetched pages stay.
  claim if not sample.saw_resume and @since_resume >= policy.warmup {
    growth = sample.resident_pages - @peak_resident_pages
    if sample.total().is_faulting(policy) {
      if growth >= sample.total().major_faults >= 0 { result }
    } else {
      not result
    }
  }

  sample.saw_resume or @since_resume < policy.warmup or @is_refilling(sample, policy)
}

// A slow disk can take minutes to bring a job back. That differs from thrashing in that the fetched
// pages stay, so the group holds more memory than it has yet in this turn (see loading.stet).
fn Turn.is_refilling(self, sample: Sample, policy: Policy) -> Bool {
  total = usage.combined(sample.usages)
  growth = sample.resident_pages - @peak_resident_pages

  // A restless job's faults mustn't make the others' refilling look like thrashing.
  steady = Usage { ..total, major_faults: total.major_faults - sample.restless_faults }
  fetched = if steady.is_faulting(policy) { steady.major_faults } else { total.major_faults }
  total.is_faulting(policy) and loading.is_load(fetched, kept_pages: growth)
}

// The cost is the time of each warmup look that was faulting, until the group is judged.
pub spec fn Turn.cost_after(self, sample: Sample, policy: Policy) -> Duration {
  is_fetching = @is_warmup(sample, policy) and sample.total().is_faulting(policy)
  if is_fetching and not @has_been_judged { @warmup_cost + sample.time() } else { @warmup_cost }
}

// Takes in a sample. Once there's a whole window of evidence, returns what each job did in it.
pub fn Turn.observe(edit self, sample: Sample, policy: Policy) -> List<Usage>? {
  // Nothing from a warmup is returned, now or later.
  claim if (old self).is_warmup(sample, policy) { result is none and @evidence.is_empty() }
  claim @since_resume == if sample.saw_resume { 0s } else { old @since_resume + sample.time() }
  claim @elapsed == old @elapsed + sample.time()
  claim if sample.time() >= 0s { @warmup_cost >= old @warmup_cost }
  claim @warmup_cost == (old self).cost_after(sample, policy)

  // Every other look is evidence, and the group is judged as soon as there's a window of that.
  claim if not (old self).is_warmup(sample, policy) and old @evidence.size <= sample.usages.size {
    gathered = result else @evidence
    gathered.size == sample.usages.size and every at, latest in sample.usages {
      gathered[at] == ((old @evidence).get(at) else Usage {}).then(latest)
    }
  }

  claim if @evidence.last() is some(kept) { result is none and kept.time < policy.window }

  // Only a whole window judges a group, or shows that it's idle.
  claim @has_been_judged == (old @has_been_judged or result is not none)
  claim if result is some(usages) {
    usage.combined(usages).time >= policy.window
      and @is_idle == usage.combined(usages).is_idle(policy)
  } else {
    @is_idle == old @is_idle
  }

  // A judgment forgets single resumes, but not who's restless.
  claim identical(@restless, old @restless)
  claim if result is none { identical(@disturbed, old @disturbed) } else { @disturbed.is_empty() }

  total = usage.combined(sample.usages)
  is_warmup = @is_warmup(sample, policy)
  @since_refill = if @is_refilling(sample, policy) {
    Usage {}
  } else {
    @since_refill.map(used => used.then(total))
  }

  if sample.usages.size > 1 { @has_been_shared = true }
  @elapsed += total.time
  @since_resume = if sample.saw_resume { 0s } else { @since_resume + total.time }
  @peak_resident_pages = max(@peak_resident_pages, sample.resident_pages)
  if is_warmup {
    if total.is_faulting(policy) and not @has_been_judged { @warmup_cost += total.time }
    @evidence.clear()
    return none
  }

  @evidence.grow_to(sample.usages.size, Usage {})
  for at, latest in sample.usages { @evidence[at] = @evidence[at].then(latest) }
  window = usage.combined(@evidence)
  if window.time < policy.window { return none }

  @has_been_judged = true
  @disturbed.clear()
  @is_idle = window.is_idle(policy)
  replace(edit @evidence, [])
}

// Drops what was measured of the group, because one of its jobs has left.
pub fn Turn.forget_members(edit self) {
  claim @evidence.is_empty() and @is_as_far_on_as(old self) and @has_same_resumes_as(old self)

  @evidence.clear()
  @peak_resident_pages = 0
}

// Goes on with only some of the group's jobs. They warm up and are judged afresh, but keep the time
// and the warmup that the turn has had.
pub fn Turn.split(edit self) {
  claim @is_cold() and @elapsed == old @elapsed and @warmup_cost == old @warmup_cost
  claim identical(@restless, old @restless) and @disturbed.is_empty()

  self = Turn {
    elapsed: @elapsed,
    warmup_cost: @warmup_cost,
    has_been_shared: true,
    restless: @restless,
  }
}

// Goes on with more jobs in the group. As after a split, it warms up and is judged afresh.
pub fn Turn.join(edit self, is_shared: Bool) {
  claim @is_cold() and @elapsed == old @elapsed and @warmup_cost == old @warmup_cost
  claim @has_same_resumes_as(old self)

  self = Turn {
    elapsed: @elapsed,
    warmup_cost: @warmup_cost,
    has_been_shared: is_shared,
    disturbed: @disturbed,
    restless: @restless,
  }
}

pub fn Turn.is_over(self, policy: Policy) -> Bool {
  // No group keeps the others waiting for longer than the user allows.
  claim if @elapsed >= policy.max_turn { result }

  // A group that has work to do keeps the turn for the time that it has earned. Once it has been
  // judged, it keeps it no longer.
  claim if result and not @is_idle { @elapsed >= earned(@warmup_cost, policy) }
  claim if @is_idle or (@has_been_judged and @elapsed >= earned(@warmup_cost, policy)) { result }

  @elapsed >= policy.max_turn
    or @is_idle
    or (@has_been_judged and @elapsed >= length_after(@warmup_cost, policy))
}

// Whether one job has had the turn to itself up to --max-turn, and is still fetching its memory.
pub fn Turn.is_too_short(self, policy: Policy) -> Bool {
  if @elapsed < policy.max_turn or @has_been_shared or @has_been_judged { return false }
  lull = @since_refill else return false

  // A slow disk may bring nothing for a look or two, but the job doesn't get to work meanwhile.
  lull.time < policy.window / 2 and lull.pace() < 0.5
}

// Ten times the warmup, within the user's limits.
pub spec fn earned(warmup_cost: Duration, policy: Policy) -> Duration {
  max(policy.min_turn, min(warmup_cost * 10, policy.max_turn))
}

// The length of a turn whose warmup took this long.
pub fn length_after(warmup_cost: Duration, policy: Policy) -> Duration {
  claim policy.min_turn <= result <= policy.max_turn
  claim result == policy.max_turn or result >= warmup_cost * 10

  (warmup_cost * turn_per_warmup).clamp(policy.min_turn, policy.max_turn)
}

pub proof fn costlier_warmup_never_shortens_a_turn(less: Duration, more: Duration, policy: Policy) {
  require less <= more
  claim length_after(less, policy) <= length_after(more, policy)
}

// By the time that a busy turn is over, so is any whose warmup was cheaper, unless that one's group
// has yet to be judged.
pub proof fn cheaper_turn_ends_no_later(cheap: Turn, costly: Turn, policy: Policy) {
  require cheap.warmup_cost <= costly.warmup_cost and cheap.elapsed >= costly.elapsed
  require cheap.has_been_judged or not costly.has_been_judged
  require not costly.is_idle
  claim if costly.is_over(policy) { cheap.is_over(policy) }
}
