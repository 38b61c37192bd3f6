// Follows one process's memory, to tell loading from fetching the same pages again. It goes by the
// process, since neither what another has given back nor what another takes says anything about it.
import ./processes { Snapshot }

// The most that the process has held, less what it has given back, and its major faults by then.
pub type Peak {
  resident_pages: Int,
  major_faults: Int,
  // What it did between the latest two looks.
  was_fetching: Bool = false,
  pub readonly loaded_pages: Int = 0,
}

pub fn Peak.new(process: Snapshot) -> Peak {
  Peak { resident_pages: process.resident_pages, major_faults: process.own.major_faults }
}

// Takes in the next look at the process.
pub fn Peak.follow(edit self, before: Snapshot, now: Snapshot) {
  // Unless it has mapped or unmapped something, pages that it had before are never a load.
  claim if now.mapped_bytes == before.mapped_bytes and now.resident_pages <= old @resident_pages {
    @loaded_pages == 0
  }

  // A pause is meant to cost it its pages, so getting them back is a load too.
  if before.state == :stopped {
    self = Peak.new(now)
    return
  }

  faults = now.own.major_faults - before.own.major_faults
  fall = before.resident_pages - now.resident_pages
  if now.mapped_bytes != before.mapped_bytes and fall >= 0 and not @was_fetching {
    // It has given memory back, which hides any load that has begun since. Had it still been
    // fetching, that memory might as well have been taken from it.
    @loaded_pages = faults
    @resident_pages -= fall
    @major_faults = now.own.major_faults
  } else if now.resident_pages > @resident_pages {
    // Linux's count of memory moves in steps, so the faults may have come a few looks earlier.
    @loaded_pages = min(now.resident_pages - @resident_pages, now.own.major_faults - @major_faults)
    @resident_pages = now.resident_pages
    @major_faults = now.own.major_faults
  } else {
    @loaded_pages = 0
  }

  @was_fetching = faults > 0
}
