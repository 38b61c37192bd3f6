// The socket that --listen makes. Each caller is served by a task of its own, and the main loop
// only meets them at the desk, where nothing waits.
import file_details
import io
import net
import streams
import tasks
import unix
import ./attach { Root }
import ./desk
import ./messages
import ./processes { ProcessId }
import ./protocol { Call, Reply }
import ./rota { JobId }

// Only its owner can connect to a socket of this mode.
const private_mode = 0x180
const all_modes = 0x1ff

// Callers mustn't use up the descriptors that it takes to read /proc and to send signals.
const spare_files = 32

// Linux allows a command line of 6 MB at most, and JSON may take six bytes for each.
const max_call_bytes = 40 << 20

// The time that the callers' tasks get to pass on that the last jobs have finished.
const last_word = 100ms

pub data Unavailable { reason: LogLine }

// It's still listening as it removes the path, so no other run can have taken that for a dead
// one's.
pub unique type Door { path: Path, file: unix.Metadata, listener: net.Conn }
  cleanup remove(path, file)

pub fn Door.open(path: Path) -> Door {
  if look_at(path) is some(found) and not is_a_runs_socket(found) {
    fail Unavailable { reason: "something else is there" }
  }

  // This replaces a socket only if nobody is listening on it.
  umask = ProcessControl.umask(all_modes - private_mode)
  listening = Net.listen(net.socket_at(path), 0)
  _ = ProcessControl.umask(umask)
  listener = match take listening {
    :ok(listener) => listener
    :failed(:in_use) => fail Unavailable { reason: "a run is already listening there" }
    :failed(reason) => fail Unavailable { reason: "{reason}" }
  }

  file = look_at(path) else fail Unavailable { reason: "it has been removed" }
  Door { path, file, listener }
}

fn look_at(path: Path) -> unix.Metadata? {
  file_details.metadata(path, follow: false) catch e { fail Unavailable { reason: "{e.reason}" } }
}

fn is_a_runs_socket(file: unix.Metadata) -> Bool {
  file.kind == :socket and file.mode == private_mode and file.user == Process.user()
}

fn remove(path: Path, socket: unix.Metadata) {
  {
    found = file_details.metadata(path, follow: false) else return
    if found.is_same_file(socket) { io.remove(path, durable: false) }
  } catch e {
    messages.warn("can't remove {e}")
  }
}

// Serves callers for as long as `work` runs. That may start so many children.
pub fn Door.serve_during<E>(self, children: Size, work: fn() fails E) {
  tasks.cancel_when(
    () => {
      work()
      _ = tasks.sleep(last_word)
    },
    () => tasks.workers(max_tasks: most_callers(children), () => @listener.next_client(), serve),
  )
}

fn most_callers(children: Size) -> Int {
  :ok(files, _) = Process.resource_limit(:files) else return tasks.as_many_as_fit
  max(files - children - spare_files, 1)
}

// A caller that makes no sense, or goes away, is just dropped.
fn serve(take conn: net.Conn) {
  claim before protocol.next(_, _) { protocol.is_own_user returned true }

  if not protocol.is_own_user(conn) { return }
  var reader = streams.LineReader.new(max_call_bytes)
  call = protocol.next<Call>(conn, edit reader) else return
  match take call {
    :status => if desk.wait_for_summary() is some(summary) {
      conn.add(protocol.encode(summary)) catch _ {}
    }
    :add(roots) => serve_add(conn, roots, is_urgent: false)
    :add_next(roots) => serve_add(conn, roots, is_urgent: true)
  }
}

fn serve_add(conn: net.Conn, roots: [Root], is_urgent: Bool) {
  first = desk.apply(conn.id(), roots, is_urgent) else return
  send_processes(conn, first, roots.size) catch _ {}
}

// A caller that's stopped gets the rest whenever it goes on.
fn send_processes(conn: net.Conn, first: JobId, count: Size) {
  var sent: List<ProcessId>? = none
  while desk.wait_for_change(first, count, sent) is some(live) {
    tasks.idle_write_timeout(forever, () => conn.add(protocol.encode(Reply.processes(live))))
    if live.is_empty() { return }
    sent = live
  }
}
