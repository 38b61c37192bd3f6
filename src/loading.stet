// Tells loading from thrashing. Both have faults, but a load's pages stay in memory.
//
// That's asked of two different peaks, and neither can do the other's job:
// - The group's, from the start of its turn (Turn.is_refilling). Faults that raise it are warmup,
//   so they put off the judgment and lengthen the turn. It can only rise until memory is full. If
//   every load counted as warmup, a job that reads file after file would never be judged.
// - Each process's own (peak.stet). Faults that raise it are no evidence against their job, but put
//   nothing off. The group's peak misses such a load whenever memory has been given back earlier in
//   the turn, as when a job goes on to its next file.

// Some of a load's pages only replace stale ones, or are gone before the next look. So it's enough
// that one in this many stays.
const faults_per_kept_page = 4

pub fn is_load(major_faults: Int, kept_pages: Int) -> Bool {
  kept_pages * faults_per_kept_page >= major_faults
}
