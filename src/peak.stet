// Follows one process's memory, to tell loading from fetching the same pages again. It goes by the
// process, since neither what another has given back nor what another takes says anything about it.
import ./processes { Snapshot }

// Linux's count of a process's pages moves in steps, and may be this many behind.
const count_lag = 64

// A run of looks with faults is a load once it has raised the peak.
type Activity = quiet | fetching | loading

// The most that the process has held, less what it has given back, and its major faults by then.
pub type Peak {
  resident_pages: Int,
  major_faults: Int,
  // What it did between the latest two looks.
  activity: Activity = :quiet,
  pub readonly loaded_pages: Int = 0,
  pub readonly lost_pages: Int = 0,  // while it was fetching others, and unmapping none
}

pub fn Peak.new(process: Snapshot) -> Peak {
  Peak { resident_pages: process.resident_pages, major_faults: process.own.major_faults }
}

// Takes in the next look at the process.
pub fn Peak.follow(edit self, before: Snapshot, now: Snapshot) {
  // While its faults go on, pages that it had before are no load, unless it has unmapped them.
  claim if now.own.major_faults > before.own.major_faults
      and now.mapped_bytes == before.mapped_bytes {
    now.resident_pages > old @resident_pages or @loaded_pages == 0
  }

  // A pause is meant to cost it its pages, so getting them back is a load too.
  if before.state == :stopped {
    self = Peak.new(now)
    return
  }

  faults = now.own.major_faults - before.own.major_faults
  faults_since_peak = now.own.major_faults - @major_faults
  fall = before.resident_pages - now.resident_pages
  is_mapping = now.mapped_bytes != before.mapped_bytes
  @loaded_pages = if is_mapping and fall >= 0 and @activity == :quiet {
    // It has given memory back, which hides any load that has begun since. Had it still been
    // fetching, that memory might as well have been taken from it.
    @resident_pages -= fall
    @major_faults = now.own.major_faults
    faults
  } else if now.resident_pages > @resident_pages {
    @major_faults = now.own.major_faults
    min(now.resident_pages - replace(edit @resident_pages, now.resident_pages), faults_since_peak)
  } else if @activity == :loading and faults == 0 and faults_since_peak <= count_lag {
    // The load is over, and its last pages were too few to move the count.
    @major_faults = now.own.major_faults
    faults_since_peak
  } else {
    0
  }

  @lost_pages = if faults > 0 and not is_mapping { max(fall, 0) } else { 0 }
  @activity = if faults == 0 {
    :quiet
  } else if @loaded_pages > 0 or @activity == :loading {
    :loading
  } else {
    :fetching
  }
}
