// Learns which combinations of jobs thrash. Faults and slow progress only raise a suspicion, since
// a job may be like that by itself. It's proved by how much better the job does alone.
import ./policy { Policy }
import ./rota { JobId }
import ./usage { Usage }

// Jobs change as they run, so nothing is believed for ever. These are counted in rotations.
const first_retry_after = 4
const baseline_lasts = 20
const idle_baseline_lasts = 4  // It says little about what the job will do once it has work.

// What's expected of a job that hasn't been measured alone.
const ideal = Usage { time: 1s, useful_cpu: 1s }

// What each job of a group did in one window.
pub data Window {
  usages: Map<JobId, Usage>,
  restless: Set<JobId> = Set(),  // Their faults may all be warmup, so they're no evidence.
}

pub fn Window.jobs(self) -> List<JobId> { @usages.keys() }

// Whether the job has faults here that are evidence.
pub fn Window.is_witness(self, job: JobId) -> Bool {
  not @restless.has(job) and @usages.get(job) is some(used) and used.is_fetching_again()
}

// The jobs share one disk, so the more of them thrash, the fewer faults each can have.
pub fn Window.is_faulting(self, policy: Policy) -> Bool {
  witnesses = @jobs().filter(job => @is_witness(job))
  usage.combined(witnesses.map(job => @usages[job])).is_faulting(policy)
}

// The group is faulting, and not only through jobs that are restless or keep all that they fetch.
pub spec fn Window.shows_faults(self, policy: Policy) -> Bool {
  @is_faulting(policy) and any job, used in @usages {
    not @restless.has(job) and used.major_faults > 0 and used.kept_pages < used.major_faults
  }
}

data Baseline { alone: Usage, expires: Int }
data Conflict { jobs: List<JobId>, first_proved: Int, retry_at: Int }

pub type Knowledge {
  pub readonly policy: Policy,
  rotation: Int = 0,
  baselines: Map<JobId, Baseline> = Map(),
  conflicts: List<Conflict> = [],
}

pub fn Knowledge.new(policy: Policy) -> Knowledge { Knowledge { policy } }

// It may have forgotten what a job did alone, but it believes nothing new.
pub spec fn Knowledge.adds_nothing_to(self, earlier: Knowledge) -> Bool {
  @conflicts == earlier.conflicts
    and every job, baseline in @baselines { earlier.baselines.get(job) == baseline }
}

pub fn Knowledge.start_rotation(edit self) {
  claim @adds_nothing_to(old self)

  rotation = @rotation + 1
  @rotation = rotation
  @baselines.retain((_, baseline) => rotation < baseline.expires)
}

pub fn Knowledge.note_alone(edit self, job: JobId, alone: Usage) {
  // Even a few faults are work, and they may add up to --fault-rate with the others'.
  has_work = alone.major_faults > 0 or not alone.is_idle(@policy)
  lasts = if has_work { baseline_lasts } else { idle_baseline_lasts }
  @baselines[job] = Baseline { alone, expires: @rotation + lasts }
}

pub fn Knowledge.is_suspect(self, window: Window) -> Bool {
  claim if result { window.shows_faults(@policy) }

  window.is_faulting(@policy) and window.usages.any((job, together) => {
    alone = @baselines.get(job)?.alone else ideal
    window.is_witness(job) and is_crowded_out(together, alone, window.usages.size, @policy)
  })
}

// Whether what `job` does alone proves that it was the group that slowed it in this window.
pub fn Knowledge.is_proved_by(self, window: Window, job: JobId) -> Bool {
  // A restless job proves nothing.
  claim if window.restless.has(job) { not result }

  // Nor does a job with no faults, however slow it was, or one that kept all that it fetched.
  claim if result {
    used = window.usages[job]
    window.is_faulting(@policy) and used.major_faults > 0 and used.kept_pages < used.major_faults
  }

  baseline = @baselines.get(job) else return false
  window.is_witness(job)
    and is_crowded_out(window.usages[job], baseline.alone, window.usages.size, @policy)
    and window.is_faulting(@policy)
}

// Whether a job fetches far more pages for its work than it does alone, and so gets clearly less
// done than it would if the group's jobs just took equal turns.
fn is_crowded_out(together: Usage, alone: Usage, group_size: Size, policy: Policy) -> Bool {
  // These compare faults per second of useful work, without dividing by a pace that may be 0.
  fetches_more = together.fault_rate() * alone.pace() > 2.0 * alone.fault_rate() * together.pace()
  does_less = together.pace() * F64(group_size) < 0.8 * alone.pace()
  fetches_more and does_less and alone.pace() - together.pace() > pace_error(policy)
}

// How far apart two windows' paces may be by chance. Linux counts time in ticks of 10 ms, and only
// samples which of it is in user mode.
fn pace_error(policy: Policy) -> F64 { 0.02 + 0.03 / policy.window.float_seconds() }

// Keeps the jobs apart for as long again as they've been known to conflict, so that retries get
// rarer. `jobs` is in order.
pub fn Knowledge.note_conflict(edit self, jobs: [JobId]) {
  first_proved = @conflicts.first_where(known => known.jobs == jobs)?.first_proved else @rotation
  retry_at = @rotation + max(first_retry_after, @rotation - first_proved)
  @conflicts.retain(known => known.jobs != jobs)
  @conflicts.push(Conflict { jobs, first_proved, retry_at })
}

pub fn Knowledge.note_runs_well(edit self, jobs: [JobId]) {
  @conflicts.retain(known => not known.is_within(jobs))
}

// Whether these jobs may be tried together. More jobs only need more memory, so a conflict rules
// out every group that contains it.
pub fn Knowledge.allows(self, jobs: [JobId]) -> Bool {
  not @conflicts.any(known => @rotation < known.retry_at and known.is_within(jobs))
}

fn Conflict.is_within(self, jobs: [JobId]) -> Bool { @jobs.all(job => jobs.has(job)) }
