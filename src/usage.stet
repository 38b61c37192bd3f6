// What a job, or a group of jobs, did over some length of time.
import ./loading
import ./policy { Policy }

pub data Usage {
  time: Duration = 0s,
  // Time in user mode. The kernel's time isn't counted as useful, since it includes moving pages.
  useful_cpu: Duration = 0s,
  kernel_cpu: Duration = 0s,
  major_faults: Int = 0,
  // The pages that its processes have loaded, less those that they've lost (see peak.stet).
  kept_pages: Int = 0,
}

// The usage over this stretch of time and a later one.
pub fn Usage.then(self, later: Usage) -> Usage {
  Usage {
    time: @time + later.time,
    useful_cpu: @useful_cpu + later.useful_cpu,
    kernel_cpu: @kernel_cpu + later.kernel_cpu,
    major_faults: @major_faults + later.major_faults,
    kept_pages: @kept_pages + later.kept_pages,
  }
}

// The usage of several jobs over the same stretch of time.
pub fn combined(usages: [Usage]) -> Usage {
  claim result.time == (usages.last()?.time else 0s)
  claim result.major_faults == usages.sum(usage => usage.major_faults)

  var total = Usage {}
  for usage in usages { total = Usage { ..total.then(usage), time: usage.time } }
  total
}

// How many processors' worth of useful work was done. 1 is one processor, fully used.
pub fn Usage.pace(self) -> F64 { @per_second(@useful_cpu.float_seconds()) }

pub fn Usage.fault_rate(self) -> F64 { @per_second(F64(@major_faults)) }

pub fn Usage.is_faulting(self, policy: Policy) -> Bool { @fault_rate() >= F64(policy.fault_rate) }

// Whether it has faults, and they aren't a load.
pub fn Usage.is_fetching_again(self) -> Bool {
  @major_faults > 0 and not loading.is_load(@major_faults, @kept_pages)
}

// Whether it was waiting for something other than memory, which may be a job that's paused.
pub fn Usage.is_idle(self, policy: Policy) -> Bool {
  // A group that uses a hundredth of a processor, or is fetching its pages, has work to do.
  claim if @is_faulting(policy) or @useful_cpu + @kernel_cpu > @time / 100 >= 0s { not result }

  (@useful_cpu + @kernel_cpu) * 100 < @time and not @is_faulting(policy)
}

fn Usage.per_second(self, amount: F64) -> F64 {
  if @time > 0s { amount / @time.float_seconds() } else { 0.0 }
}
