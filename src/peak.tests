import ./helpers { process }

// Each look finds so many pages, and so many faults in all. Returns what was loaded before each.
fn loads(looks: [(Int, Int)], stopped_at: Int? = none) -> List<Int> {
  var before = process(2), loaded = List<Int>()
  var peak = Peak.new(before)
  for at, (resident_pages, major_faults) in looks {
    state: processes.State = if at == stopped_at { :stopped } else { :active }
    now = Snapshot { ..process(2, faults: major_faults, state: state), resident_pages }
    peak.follow(before, now)
    loaded.push(peak.loaded_pages)
    before = now
  }

  loaded
}

test "a load takes both faults and growth, though the growth may show later" {
  expect loads([(900, 0), (1900, 10)]) == [0, 10]
  expect loads([(0, 10), (0, 20), (32, 32)]) == [0, 0, 32]
}

test "only what's above the peak is a load, unless the process has been paused" {
  expect loads([(90, 90), (10, 99), (90, 179), (95, 184)]) == [90, 0, 0, 5]
  expect loads([(90, 90), (90, 90), (10, 99), (90, 179)], stopped_at: 1) == [90, 0, 0, 80]
}

test "a load's last faults count as part of it, if they're too few for the count to show" {
  expect loads([(64, 64), (64, 80), (64, 90), (64, 90), (64, 90)]) == [64, 0, 0, 26, 0]
  expect loads([(64, 64), (64, 129), (64, 129)]) == [64, 0, 0]
  expect loads([(64, 0), (64, 8), (64, 8), (64, 16), (64, 16)]) == [0, 0, 0, 0, 0]
}
