// Follows one process's memory, to tell loading from fetching the same pages again. It goes by the
// process, since neither what another has given back nor what another takes says anything about it.
import ./processes { Snapshot }

// The most that the process has held, less what it has given back, and its major faults by then.
pub type Peak {
  resident_pages: Int,
  major_faults: Int,
  was_fetching: Bool = false,  // at the latest look
}

pub fn Peak.new(process: Snapshot) -> Peak {
  Peak { resident_pages: process.resident_pages, major_faults: process.own.major_faults }
}

// Returns how many pages the process has loaded since the look before.
pub fn Peak.follow(edit self, before: Snapshot, now: Snapshot) -> Int {
  // Unless it has mapped or unmapped something, pages that it had before are never a load.
  claim if now.mapped_bytes == before.mapped_bytes and now.resident_pages <= old @resident_pages {
    result == 0
  }

  // A pause is meant to cost it its pages, so getting them back is a load too.
  if before.state == :stopped {
    self = Peak.new(now)
    return 0
  }

  faults = now.own.major_faults - before.own.major_faults
  fall = before.resident_pages - now.resident_pages
  was_fetching = replace(edit @was_fetching, faults > 0)

  // It has given memory back, which hides any load that has begun since. But if it was still
  // fetching, that memory may as well have been taken from it.
  if now.mapped_bytes != before.mapped_bytes and fall >= 0 and not was_fetching {
    @resident_pages -= fall
    @major_faults = now.own.major_faults
    return faults
  }

  if now.resident_pages <= @resident_pages { return 0 }

  // Linux's count of memory moves in steps, so the faults may have come a few looks earlier.
  loaded = min(now.resident_pages - @resident_pages, now.own.major_faults - @major_faults)
  @resident_pages = now.resident_pages
  @major_faults = now.own.major_faults
  loaded
}
