import ./processes { Counters, ProcessId }

// Each look finds so many pages, and so many faults in all. Returns what was loaded before each.
fn loads(looks: [(Int, Int)], stopped_at: Int) -> List<Int> {
  var before = Snapshot { id: ProcessId { start_time: 1, pid: 2 } }, loaded = List<Int>()
  var peak = Peak.new(before)
  for at, (resident_pages, major_faults) in looks {
    state: processes.State = if at == stopped_at { :stopped } else { :active }
    now = Snapshot { id: before.id, state, resident_pages, own: Counters { major_faults } }
    peak.follow(before, now)
    loaded.push(peak.loaded_pages)
    before = now
  }

  loaded
}

test loads {
  [(900, 0), (1900, 10)], -1                     => [0, 10]  // Only faults make a load.
  [(0, 10), (0, 20), (32, 32)], -1               => [0, 0, 32]
  [(90, 90), (10, 99), (90, 179), (95, 184)], -1 => [90, 0, 0, 5]
  [(90, 90), (90, 90), (10, 99), (90, 179)], 1   => [90, 0, 0, 80]
}
