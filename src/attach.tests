import system { FakeDisk }
import ./helpers { process, stat_line, table_of, warnings_about }

with Fs, Disk, FileInfo, FileControl = FakeDisk.new()

// A terminal (10) has a shell (11), which runs this program (12) and two others.
fn refusal(pids: [Int]) -> Reason? {
  zombie = process(15, 11, state: :exited)
  running = [
    process(1, 0),
    process(10, 1),
    process(11, 10),
    process(12, 11),
    process(13, 11),
    process(14, 11),
    zombie,
  ]
  _ = find_roots(pids, table_of(running), 12) catch e { return e.reason }

  none
}

test refusal {
  [13, 14] => none
  [13, 13] => :repeated
  [12]     => :is_ancestor
  [10]     => :is_ancestor
  [1]      => :is_ancestor
  [15]     => :missing
  [99]     => :missing
  [0]      => :missing
  [-1]     => :missing
}

// The run (12) has a guardian (13) and a job (14), in which a caller (15) has started a shell (16).
// Its terminal (10) has another shell (20), with a child (21).
fn jobs_after_adding(pids: [Int], shells: [Int]) -> List<List<Int>> {
  parents = [(10, 1), (12, 10), (13, 12), (14, 12), (15, 14), (16, 15), (20, 10), (21, 20)]
  table = table_of(parents.map(((pid, parent)) => process(pid, parent)))
  roots = pids.map(pid => Root { id: process(pid).id })
    + shells.map(pid => Root { id: process(pid).id, command: "true" })

  all = add_roots(
    jobs.of_processes([table[14]], table),
    roots,
    table,
    own_pid: 12,
    guardian_pid: 13,
  )
  all.map(job => job.members.map(member => member.id.pid))
}

test "an added job has its descendants, and a shell leaves the job of its caller" {
  expect jobs_after_adding([20], []) == [[14, 15, 16], [20, 21]]
  expect jobs_after_adding([21, 20], [16]) == [[14, 15], [21], [20], [16]]
}

fn refusal_to_add(pids: [Int], shells: [Int]) -> (Int, Reason)? {
  _ = jobs_after_adding(pids, shells) catch e { return (e.pid, e.reason) }
  none
}

test refusal_to_add {
  [20, 14], [] => (14, :is_taken)
  [16], []     => (16, :is_taken)
  [12], []     => (12, :has_the_run)
  [10], []     => (10, :has_the_run)
  [13], []     => (13, :has_the_run)
  [], [10]     => (10, :has_the_run)
  [20], [20]   => (20, :repeated)
  [20], [99]   => (99, :missing)
}

test "a process that has reused the pid isn't added, and no job loses its last process" {
  table = table_of([process(20)])
  gone = Root { id: ProcessId { start_time: 7, pid: 20 } }
  expect add_roots([], [gone], table, 12, 13) fails Refusal { pid: 20, reason: :missing }

  again = Root { id: table[20].id, command: "true" }
  current = jobs.of_processes([table[20]], table)
  expect add_roots(current, [again], table, 12, 13) fails Refusal { pid: 20, reason: :is_taken }
}

fn add_process(
  pid: Int,
  parent: Int,
  group: Int,
  session: Int,
  foreground: Int,
  terminal: Int = 0,
) {
  shown = Snapshot { ..process(pid, parent, session), group }
  Fs.files["/proc/{pid}/stat"] = stat_line(shown, terminal: terminal, foreground: foreground)
}

fn give_to_pid(pid: Int) {
  table = processes.read_table()
  for root in find_roots([pid], table, own_pid: 500) { warn_of_risks(root, table) }
}

test "a --pid is warned of just if its parent has put it in the terminal's foreground" {
  // A group or a session outside this pid namespace shows as 0, and no terminal as -1.
  group = each(0, 100, 101)
  foreground = each(-1, 0, 100, 101)
  parent = each(100, 99)  // The second has gone.
  session = each(100, 101)
  add_process(100, parent: 1, group: 100, session: 100, foreground: foreground)
  add_process(101, parent, group, session, foreground)
  give_to_pid(101)

  warnings = warnings_about("foreground")
  if (group, foreground, parent, session) == (101, 101, 100, 100) {
    expect warnings is [line] and line.contains("--pid 101: ") and line.contains("--pid 100 ")
  } else {
    expect warnings == []
  }
}

test "only a --pid with a session of its own and no terminal goes without a warning" {
  // Linux prints a terminal's device number as a signed one. These are none, tty1 and two ptys.
  terminal = each(0, 1025, 34816, -2147448832)
  (group, session) = each((101, 101), (101, 100), (100, 100), (0, 0))
  foreground = if terminal == 0 { -1 } else { each(0, 100, 101, 102) }
  add_process(100, parent: 1, group: 100, session: 100, foreground: -1)
  add_process(101, each(100, 99), group, session, foreground, terminal)
  give_to_pid(101)

  expect warnings_about("--pid 101: ").is_empty() == (session == 101 and terminal == 0)
  expect warnings_about("setsid").size == if session == 101 { 0 } else { 1 }
  expect warnings_about("tmux").size == if session == 101 and terminal != 0 { 1 } else { 0 }

  // Giving a shell to --pid isn't safe on every terminal, so that's never the only advice.
  expect warnings_about("next command").all(line => line.contains("whole line as a command"))
}
