// Checks the processes that the user names with --pid, and those that a caller adds.
import json { Json }
import ./jobs { Job }
import ./messages
import ./processes { ProcessId, Snapshot, Table }

pub table Reason | message: LogLine {
  missing        | "no such process is running"
  repeated       | "it's named twice"
  is_ancestor    | "this program runs inside it, so it can't be paused"
  has_the_run    | "the program that's listening runs inside it, so it can't be paused"
  is_taken       | "it's already in one of the run's jobs"
}

pub data Refusal { pid: Int, reason: Reason }

pub Refusal is Json

// The first process of a job that's to be added, with its command unless it's from --pid.
pub data Root { id: ProcessId, command: Text? = none }

pub fn Root.title(self, table: Table) -> Text { @command else table[@id.pid].name }

pub fn find_roots(pids: [Int], table: Table, own_pid: Int) -> List<Snapshot> {
  ancestors = self_and_ancestors(own_pid, table)

  // A session's leader brings that whole session into its job, with all of its descendants.
  own_sessions = ancestors.filter_map(pid => table.get(pid)?.session)
  var roots = List<Snapshot>()
  for at, pid in pids {
    if ancestors.has(pid) { fail Refusal { pid, reason: :is_ancestor } }
    if pids[..at].has(pid) { fail Refusal { pid, reason: :repeated } }
    root = table.get(pid) else fail Refusal { pid, reason: :missing }
    if root.state == :exited { fail Refusal { pid, reason: :missing } }
    if own_sessions.has(pid) { fail Refusal { pid, reason: :is_ancestor } }
    roots.push(root)
  }

  roots
}

// Returns the run's jobs with one more for each root. They have to be up to date with the table.
pub fn add_roots(
  current: [Job],
  roots: [Root],
  table: Table,
  own_pid: Int,
  guardian_pid: Int,
) -> List<Job> {
  claim if succeeds { result.size == current.size + roots.size }
  claim if succeeds and processes.is_keyed_by_pid(table) { jobs.are_apart(result) }

  // Every new job has a live process, and so has every other that had one.
  claim if succeeds {
    every at, job in result {
      if at >= current.size or current[at].eldest() is not none { job.eldest() is not none }
    }
  }

  found = find_roots(roots.map(root => root.id.pid), table, own_pid) catch Refusal(refusal) {
    fail if refusal.reason == :is_ancestor {
      Refusal { ..refusal, reason: :has_the_run }
    } else {
      refusal
    }
  }

  taken = Set.of(current.flat_map(job => job.members.map(member => member.id)))
  for at, root in roots {
    pid = root.id.pid
    if pid == guardian_pid { fail Refusal { pid, reason: :has_the_run } }
    if found[at].id != root.id { fail Refusal { pid, reason: :missing } }

    // A command's shell starts out in the job that its caller is in, if any.
    if root.command is none and taken.has(root.id) { fail Refusal { pid, reason: :is_taken } }
  }

  all = jobs.with_processes(current, found, table)
  for at, job in all {
    eldest = if at < current.size { current[at].eldest() } else { roots[at - current.size].id }
    if eldest is some(lost) and job.eldest() is none {
      fail Refusal { pid: lost.pid, reason: :is_taken }
    }
  }

  all
}

// Warns of what pausing this --pid may do, through its shell or its terminal.
pub fn warn_of_risks(root: Snapshot, table: Table) {
  // As a shell exits, it or the kernel may end its stopped jobs, by SIGTERM as well as SIGHUP. A
  // session's leader has no such shell.
  if not root.leads_session() {
    messages.warn(
      "--pid {root.id.pid}: leaving this job's shell while the job is paused can end it. "
        + "Starting it under nohup isn't enough. Keep that shell open, or use setsid."
    )
  }

  // Whoever made the terminal sees its leader stop. tmux then resumes it, and `script` stops too.
  if root.leads_session() and root.has_terminal {
    messages.warn(
      "--pid {root.id.pid}: this leads a terminal's session. The terminal's owner, such as tmux, "
        + "may interfere with pauses, so that a shell goes on to its next command early. Closing "
        + "the terminal can end the job. Give the whole line as a command instead."
    )
  }

  if is_foreground_command(root, table) {
    messages.warn(
      "--pid {root.id.pid}: this is a foreground command, so its shell will go on to the next "
        + "command at the first pause. Use --pid {root.parent} instead, or better, give the whole "
        + "line as a command."
    )
  }
}

// A shell with job control puts its command in a foreground group of its own, and takes a pause of
// that for Ctrl-Z.
fn is_foreground_command(process: Snapshot, table: Table) -> Bool {
  parent = table.get(process.parent) else return false
  process.is_in_foreground and parent.session == process.session and parent.group != process.group
}

// Init is always among them, even if a hidden process breaks the chain.
fn self_and_ancestors(own_pid: Int, table: Table) -> Set<Int> {
  var found = Set.of([1]), pid = own_pid
  while not found.has(pid) and table.get(pid) is some(process) {
    found.add(pid)
    pid = process.parent
  }

  found
}
