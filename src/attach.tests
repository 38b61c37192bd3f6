import ./helpers { process, table_of }

// A terminal (10) has a shell (11), which runs this program (12) and two others.
fn refusal(pids: [Int]) -> Reason? {
  zombie = process(15, 11, state: :exited)
  running = [
    process(1, 0),
    process(10, 1),
    process(11, 10),
    process(12, 11),
    process(13, 11),
    process(14, 11),
    zombie,
  ]
  _ = find_roots(pids, table_of(running), 12) catch e { return e.reason }

  none
}

test refusal {
  [13, 14] => none
  [13, 13] => :repeated
  [12]     => :is_ancestor
  [10]     => :is_ancestor
  [1]      => :is_ancestor
  [15]     => :missing
  [99]     => :missing
  [0]      => :missing
  [-1]     => :missing
}

// The run (12) has a guardian (13) and a job (14), in which a caller (15) has started a shell (16).
// Its terminal (10) has another shell (20), with a child (21).
fn jobs_after_adding(pids: [Int], shells: [Int]) -> List<List<Int>> {
  parents = [(10, 1), (12, 10), (13, 12), (14, 12), (15, 14), (16, 15), (20, 10), (21, 20)]
  table = table_of(parents.map(((pid, parent)) => process(pid, parent)))
  roots = pids.map(pid => Root { id: process(pid).id })
    + shells.map(pid => Root { id: process(pid).id, command: "true" })

  all = add_roots(
    jobs.of_processes([table[14]], table),
    roots,
    table,
    own_pid: 12,
    guardian_pid: 13,
  )
  all.map(job => job.members.map(member => member.id.pid))
}

test "an added job has its descendants, and a shell leaves the job of its caller" {
  expect jobs_after_adding([20], []) == [[14, 15, 16], [20, 21]]
  expect jobs_after_adding([21, 20], [16]) == [[14, 15], [21], [20], [16]]
}

fn refusal_to_add(pids: [Int], shells: [Int]) -> (Int, Reason)? {
  _ = jobs_after_adding(pids, shells) catch e { return (e.pid, e.reason) }
  none
}

test refusal_to_add {
  [20, 14], [] => (14, :is_taken)
  [16], []     => (16, :is_taken)
  [12], []     => (12, :has_the_run)
  [10], []     => (10, :has_the_run)
  [13], []     => (13, :has_the_run)
  [], [10]     => (10, :has_the_run)
  [20], [20]   => (20, :repeated)
  [20], [99]   => (99, :missing)
}

test "a process that has reused the pid isn't added, and no job loses its last process" {
  table = table_of([process(20)])
  gone = Root { id: ProcessId { start_time: 7, pid: 20 } }
  expect add_roots([], [gone], table, 12, 13) fails Refusal { pid: 20, reason: :missing }

  again = Root { id: table[20].id, command: "true" }
  current = jobs.of_processes([table[20]], table)
  expect add_roots(current, [again], table, 12, 13) fails Refusal { pid: 20, reason: :is_taken }
}
