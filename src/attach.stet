// Checks the processes that the user names with --pid.
import ./processes { Snapshot, Table }

pub table Reason | message: LogLine {
  missing        | "no such process is running"
  repeated       | "it's named twice"
  is_ancestor    | "this program runs inside it, so it can't be paused"
}

pub data Refusal { pid: Int, reason: Reason }

pub fn find_roots(pids: [Int], table: Table, own_pid: Int) -> List<Snapshot> {
  ancestors = self_and_ancestors(own_pid, table)

  // A session's leader brings that whole session into its job, with all of its descendants.
  own_sessions = ancestors.filter_map(pid => table.get(pid)?.session)
  var roots = List<Snapshot>()
  for at, pid in pids {
    if ancestors.has(pid) { fail Refusal { pid, reason: :is_ancestor } }
    if pids[..at].has(pid) { fail Refusal { pid, reason: :repeated } }
    root = table.get(pid) else fail Refusal { pid, reason: :missing }
    if root.state == :exited { fail Refusal { pid, reason: :missing } }
    if own_sessions.has(pid) { fail Refusal { pid, reason: :is_ancestor } }
    roots.push(root)
  }

  roots
}

// When a shell exits, the kernel sends SIGHUP to each process group that it leaves with a stopped
// member, even a disowned one. A session's leader has no such shell.
pub fn can_end_with_its_shell(process: Snapshot) -> Bool {
  not process.ignores_hangup and not process.leads_session()
}

// A shell with job control puts its command in a foreground group of its own, and takes a pause of
// that for Ctrl-Z.
pub fn is_foreground_command(process: Snapshot, table: Table) -> Bool {
  parent = table.get(process.parent) else return false
  process.is_in_foreground and parent.session == process.session and parent.group != process.group
}

// Init is always among them, even if a hidden process breaks the chain.
fn self_and_ancestors(own_pid: Int, table: Table) -> Set<Int> {
  var found = Set.of([1]), pid = own_pid
  while not found.has(pid) and table.get(pid) is some(process) {
    found.add(pid)
    pid = process.parent
  }

  found
}
