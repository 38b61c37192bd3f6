import ./processes { ProcessId }

fn process(pid: Int, parent: Int) -> Snapshot {
  Snapshot { id: ProcessId { start_time: pid, pid }, parent }
}

// A terminal (10) has a shell (11), which runs this program (12) and two others.
fn refusal(pids: [Int]) -> Reason? {
  zombie = Snapshot { ..process(15, 11), state: :exited }
  running = [
    process(1, 0),
    process(10, 1),
    process(11, 10),
    process(12, 11),
    process(13, 11),
    process(14, 11),
    zombie,
  ]
  _ = find_roots(pids, Map.of(running, found => (found.id.pid, found)), 12) catch e {
    return e.reason
  }

  none
}

test refusal {
  [13, 14] => none
  [13, 13] => :repeated
  [12]     => :is_ancestor
  [10]     => :is_ancestor
  [1]      => :is_ancestor
  [15]     => :missing
  [99]     => :missing
  [0]      => :missing
  [-1]     => :missing
}
