// Follows one group through one turn. It tells warmup from evidence, and decides how long the turn
// lasts.
import ./policy { Policy }
import ./usage { Usage }

// A turn lasts this many times as long as its warmup, so a tenth of it at most is lost to that.
const turn_per_warmup = 10

// One look at the running group.
pub data Sample {
  usages: List<Usage>,       // what each of its jobs has done since the last look
  resident_pages: Int,       // how much all of them have in memory now
  saw_resume: Bool = false,  // whether any job's process has resumed since the last look
}

pub spec fn Sample.time(self) -> Duration { usage.combined(@usages).time }

pub type Turn {
  pub readonly elapsed: Duration = 0s,
  pub readonly since_resume: Duration = 0s,
  // The time that the group spent fetching pages before it was first judged, and again after each
  // split.
  pub readonly warmup_cost: Duration = 0s,
  pub readonly has_been_judged: Bool = false,
  // What each job has done since the last warmup or judgment.
  pub readonly evidence: List<Usage> = [],
  peak_resident_pages: Int = 0,
  is_idle: Bool = false,
}

pub fn Turn.new() -> Turn {
  claim result.since_resume == 0s and result.evidence.is_empty()

  Turn {}
}

pub fn Turn.is_new(self) -> Bool { @elapsed == 0s }

pub fn Turn.is_warmup(self, sample: Sample, policy: Policy) -> Bool {
  claim if sample.saw_resume or @since_resume < policy.warmup { result }

  sample.saw_resume or @since_resume < policy.warmup or @is_refilling(sample, policy)
}

// A slow disk can take minutes to bring a job back. That differs from thrashing in that the fetched
// pages stay, so the group holds more memory than it has yet in this turn.
fn Turn.is_refilling(self, sample: Sample, policy: Policy) -> Bool {
  total = usage.combined(sample.usages)
  growth = sample.resident_pages - @peak_resident_pages

  // Some of the fetched pages only replace the group's own stale ones, so a quarter is enough.
  total.is_faulting(policy) and growth * 4 >= total.major_faults
}

// Takes in a sample. Once there's a whole window of evidence, returns what each job did in it.
pub fn Turn.observe(edit self, sample: Sample, policy: Policy) -> List<Usage>? {
  // Nothing from a warmup is returned, now or later.
  claim if (old self).is_warmup(sample, policy) { result is none and @evidence.is_empty() }
  claim if sample.saw_resume { @since_resume == 0s }
  claim @elapsed == old @elapsed + sample.time()
  claim if sample.time() >= 0s { @warmup_cost >= old @warmup_cost }

  total = usage.combined(sample.usages)
  is_warmup = @is_warmup(sample, policy)
  @elapsed += total.time
  @since_resume = if sample.saw_resume { 0s } else { @since_resume + total.time }
  @peak_resident_pages = max(@peak_resident_pages, sample.resident_pages)
  if is_warmup {
    if total.is_faulting(policy) and not @has_been_judged { @warmup_cost += total.time }
    @evidence.clear()
    return none
  }

  @evidence.grow_to(sample.usages.size, Usage {})
  for at, latest in sample.usages { @evidence[at] = @evidence[at].then(latest) }
  window = usage.combined(@evidence)
  if window.time < policy.window { return none }

  @has_been_judged = true
  @is_idle = window.is_idle(policy)
  replace(edit @evidence, [])
}

// Drops what was measured of the group, because one of its jobs has left.
pub fn Turn.forget_members(edit self) {
  claim @evidence.is_empty() and @since_resume == old @since_resume

  @evidence.clear()
  @peak_resident_pages = 0
}

// Goes on with only some of the group's jobs. They warm up and are judged afresh, but keep the time
// and the warmup that the turn has had.
pub fn Turn.split(edit self) {
  claim @since_resume == 0s and @evidence.is_empty()

  self = Turn { elapsed: @elapsed, warmup_cost: @warmup_cost }
}

pub fn Turn.is_over(self, policy: Policy) -> Bool {
  // No group keeps the others waiting for longer than the user allows.
  claim if @elapsed >= policy.max_turn { result }

  // Short of that, a group that has work to do keeps the turn for ten times its warmup.
  claim if result and not @is_idle { @elapsed >= min(@warmup_cost * 10, policy.max_turn) }

  @elapsed >= policy.max_turn
    or @is_idle
    or (@has_been_judged and @elapsed >= length_after(@warmup_cost, policy))
}

// The length of a turn whose warmup took this long.
pub fn length_after(warmup_cost: Duration, policy: Policy) -> Duration {
  claim policy.min_turn <= result <= policy.max_turn
  claim result == policy.max_turn or result >= warmup_cost * 10

  (warmup_cost * turn_per_warmup).clamp(policy.min_turn, policy.max_turn)
}

pub proof fn costlier_warmup_never_shortens_a_turn(less: Duration, more: Duration, policy: Policy) {
  require less <= more
  claim length_after(less, policy) <= length_after(more, policy)
}
