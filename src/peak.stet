// Follows one process's memory, to tell loading from fetching the same pages again. It goes by the
// process, since neither what another has given back nor what another takes says anything about it.
import ./processes { Snapshot }

// The most that the process has held, and how many major faults it had had by then.
pub type Peak { resident_pages: Int, major_faults: Int }

pub fn Peak.new(process: Snapshot) -> Peak {
  Peak { resident_pages: process.resident_pages, major_faults: process.own.major_faults }
}

// Returns how many pages the process has loaded since the look before.
pub fn Peak.follow(edit self, before: Snapshot, now: Snapshot) -> Int {
  // Pages that were lost and come back aren't loaded, and nor are those that took no major fault.
  claim if now.resident_pages <= old @resident_pages { result == 0 }
  claim if now.own.major_faults == old @major_faults { result == 0 }

  // A pause is meant to cost it its pages, so getting them back is a load too.
  if before.state == :stopped {
    self = Peak.new(now)
    return 0
  }

  if now.resident_pages <= @resident_pages { return 0 }

  // Linux's count of memory moves in steps, so the faults may have come a few looks earlier.
  loaded = min(now.resident_pages - @resident_pages, now.own.major_faults - @major_faults)
  self = Peak.new(now)
  loaded
}
