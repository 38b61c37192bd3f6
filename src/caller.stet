// Calls a run that was started with --listen.
import exec
import net
import streams
import system
import tasks
import unix
import ./attach { Root }
import ./jobs { Job }
import ./launch
import ./messages
import ./processes { ProcessId }
import ./progress { Progress }
import ./protocol { Call, Reply }
import ./rota { JobId }
import ./summary { Outcome }

const patience = 5s

// A caller inside a job is paused with it, and a pause uses up only one of these parts.
const patience_parts = 20

// How often it looks at its jobs, once there's no run to do that.
const look_interval = 200ms

pub data NoRun {}

type Connection { conn: net.Conn, reader: streams.LineReader }

fn Connection.open(path: Path, call: Call) -> Connection {
  conn = net.connect_at(path) catch _ { fail NoRun {} }
  if not protocol.is_own_user(conn) { fail NoRun {} }
  conn.add(protocol.encode(call)) catch _ { fail NoRun {} }
  Connection { conn, reader: streams.LineReader.new(system.no_limit) }
}

fn Connection.next(edit self) -> Reply? { protocol.next<Reply>(@conn, edit @reader) }

pub fn ask_for_summary(path: Path) -> Text {
  with_patience(() => {
    var connection = Connection.open(path, :status)
    protocol.next<Text>(connection.conn, edit connection.reader) else fail NoRun {}
  })
}

// Gives the run these jobs, and waits until they've finished. Returns the commands' outcomes.
pub fn add(
  path: Path,
  pids: [Int],
  commands: [Text],
  is_urgent: Bool,
  progress: Progress,
) -> List<Outcome> {
  // No command is run unless the run has accepted it, and then all of them are released.
  claim before launch.Held.release(_) { apply returned _ }
  claim after apply(_, _) returned _ { launch.Held.release called }
  claim never uses launch.start

  held = launch.hold(commands)
  table = processes.read_table()
  shells = held.shells.map(shell => Exec.pid(shell))
  found = attach.find_roots((copy pids) + shells, table, Process.pid())
  roots = List.filled_by(found.size, at => {
    Root { id: found[at].id, command: commands.get(at - pids.size) }
  })

  var (connection, first) = apply(path, if is_urgent { :add_next(roots) } else { :add(roots) })
  for at, root in roots { progress.added(first + at, root.title(table), root.id.pid) }
  for process in found[..pids.size] { attach.warn_of_risks(process, table) }

  // By this reply, the run has paused any jobs that have to wait.
  var reply = connection.next(), live = roots.map(root => root.id)
  held.release()
  while reply is some(:processes(latest)) {
    live = latest
    if live.is_empty() { break }
    reply = connection.next()
  }

  if tasks.cancel_reason() is some(reason) { fail reason }
  if not live.is_empty() {
    messages.warn("the run has ended, so the added jobs are no longer supervised")
    wait_alone(jobs.of_processes(found, table), live)
  }

  held.shells.map(shell => launch.collect(shell))
}

// Returns the first of the new jobs. If this fails, the run will never take them in.
fn apply(path: Path, call: Call) -> (Connection, JobId) {
  claim before Net.peek(_) { Net.shutdown called }
  claim if succeeds {
    any Connection.next(_) returned reply { reply == Reply.accepted(result.1) }
  }

  var (connection, reply) = with_patience(() => {
    var opened = Connection.open(path, call)
    answer = opened.next()
    (opened, answer)
  })

  // The order of these matters (see protocol.stet).
  if reply is none {
    Net.shutdown(connection.conn)
    if Net.peek(connection.conn) == :has_input {
      reply = tasks.uncanceled(forever, () => with_patience(() => connection.next()))
    }
  }

  if reply is not some(:deciding) { fail NoRun {} }
  match tasks.uncanceled(forever, () => connection.next()) {
    some(:accepted(first)) => (connection, first)
    some(:refused(refusal)) => fail refusal
    else => fail NoRun {}
  }
}

// The jobs as they began give their sessions, and the run last saw these processes in them.
fn wait_alone(began: [Job], last_seen: [ProcessId]) {
  var table = processes.read_table(), followed = copy began
  _ = jobs.refresh(edit followed, table, 0s)
  known = Set.of(followed.flat_map(job => job.live_processes()))
  strays = last_seen.filter(id => table.get(id.pid)?.id == id and not known.has(id))
  followed = jobs.with_processes(followed, strays.map(id => table[id.pid]), table)
  while jobs.refresh(edit followed, table, 0s).any(reading => not reading.has_finished) {
    if tasks.sleep(look_interval) != :woke { return }
    table = processes.read_table()
  }
}

// Cancels the work if the run takes too long over it.
fn with_patience<R, E>(work: fn() -> R fails E) -> R {
  tasks.cancel_when(work, () => {
    for _ in 0..patience_parts { _ = tasks.sleep(patience / patience_parts) }
  })
}
