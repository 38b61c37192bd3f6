// Follows one process's memory, to tell loading from fetching the same pages again. It goes by the
// process, since neither what another has given back nor what another takes says anything about it.
import ./processes { ProcessId, Snapshot }

// Linux's count of a process's pages moves in steps, and may be this many behind.
const count_lag = 64

// A run of looks with faults is a load once it has raised the peak.
type Activity = quiet | fetching | loading

// What a look shows of a process's memory.
type Change =
  // That hides any load that has begun since. Had it still been fetching, that memory might as well
  // have been taken from it, so this is only seen after a look without faults.
  | gave_back
  | passed_peak
  | finished_load  // Its last pages were too few to move the count.
  | no_load

// The most that the process has held, less what it has given back, and its major faults by then.
pub type Peak {
  resident_pages: Int,
  major_faults: Int,
  // What it did between the latest two looks.
  activity: Activity = :quiet,
  pub readonly loaded_pages: Int = 0,
  pub readonly lost_pages: Int = 0,  // while it was fetching others, and unmapping none
}

pub fn Peak.new(process: Snapshot) -> Peak {
  Peak { resident_pages: process.resident_pages, major_faults: process.own.major_faults }
}

// Takes in the next look at the process.
pub fn Peak.follow(edit self, before: Snapshot, now: Snapshot) {
  // While its faults go on, pages that it had before are no load, unless it has unmapped them.
  claim if now.own.major_faults > before.own.major_faults
      and now.mapped_bytes == before.mapped_bytes {
    now.resident_pages > old @resident_pages or @loaded_pages == 0
  }

  // A pause is meant to cost it its pages, so getting them back is a load too.
  if before.state == :stopped {
    self = Peak.new(now)
    return
  }

  change = @change_between(before, now)
  faults = now.own.major_faults - before.own.major_faults
  fall = before.resident_pages - now.resident_pages
  @lost_pages = if faults > 0 and now.mapped_bytes == before.mapped_bytes {
    max(fall, 0)
  } else {
    0
  }

  @loaded_pages = match change {
    :gave_back => faults
    :passed_peak => min(now.resident_pages - @resident_pages, @faults_until(now))
    :finished_load => @faults_until(now)
    :no_load => 0
  }

  // Only now does the peak move, since the load is measured from where it was.
  if change != :no_load { @major_faults = now.own.major_faults }
  match change {
    :gave_back => @resident_pages -= fall
    :passed_peak => @resident_pages = now.resident_pages
    :finished_load | :no_load => {}
  }

  @activity = if faults == 0 {
    :quiet
  } else if @loaded_pages > 0 or @activity == :loading {
    :loading
  } else {
    :fetching
  }
}

fn Peak.change_between(self, before: Snapshot, now: Snapshot) -> Change {
  is_mapping = now.mapped_bytes != before.mapped_bytes
  has_faults = now.own.major_faults != before.own.major_faults
  if is_mapping and now.resident_pages <= before.resident_pages and @activity == :quiet {
    :gave_back
  } else if now.resident_pages > @resident_pages {
    :passed_peak
  } else if @activity == :loading and not has_faults and @faults_until(now) <= count_lag {
    :finished_load
  } else {
    :no_load
  }
}

// The major faults from the peak up to this look.
fn Peak.faults_until(self, now: Snapshot) -> Int { now.own.major_faults - @major_faults }

// The peaks of one job's processes.
pub type Peaks { by_process: Map<ProcessId, Peak> = Map() }

pub fn Peaks.new() -> Peaks { Peaks {} }

// Takes in the next look at the job, and returns the pages that it has loaded, less those that it
// has lost. `before` has what was last seen of each member, and `unseen_faults` are those of
// processes that ended before this look could see them.
pub fn Peaks.follow(
  edit self,
  before: [Snapshot],
  members: [Snapshot],
  vanished: [Snapshot],
  unseen_faults: Int,
) -> Int {
  // A process that has vanished is taken to have gone on loading as it was when last seen.
  last_loads = vanished.filter_map(process => @by_process.get(process.id)?.loaded_pages).sum()
  var peaks = Map<ProcessId, Peak>(), kept_pages = min(unseen_faults, last_loads)
  for at, member in members {
    var peak = @by_process.get(member.id) else Peak.new(before[at])
    peak.follow(before[at], member)
    kept_pages += peak.loaded_pages - peak.lost_pages
    peaks[member.id] = peak
  }

  @by_process = peaks
  kept_pages
}
