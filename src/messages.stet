// Holds lines for standard error, and writes them from a task of its own. So only that task waits
// when nobody is reading, as behind a pager or after Ctrl-S.
import exec
import net
import tasks
import unix

// Memory is short, so progress is dropped while this much is waiting. Warnings never are.
const max_backlog_bytes = 1_000_000

// How long a reader is given to catch up, where something else is waiting to happen.
pub const patience = 1s

// Nothing tells a running program that it has been brought to the foreground.
const foreground_check = 200ms

const changed = tasks.Notify.new()

type Kind = progress | warning
pub data Line { kind: Kind, text: Text }

type Backlog {
  lines: Deque<Line> = Deque(),  // oldest first, including one that's being written
  bytes: Int = 0,
}

pub shared port Outbox = Backlog { add, oldest, remove_oldest, has_warning }
default Outbox = Backlog {}

fn Backlog.add(edit self, take line: Line) {
  if line.kind == :progress and @bytes >= max_backlog_bytes { return }
  @bytes += line.text.size
  @lines.push_back(line)
  changed.wake_all()
}

fn Backlog.remove_oldest(edit self) {
  line = @lines.pop_front() else panic("a line stays until it has been written")
  @bytes -= line.text.size
  changed.wake_all()
}

fn Backlog.oldest(self) -> Line? { @lines.first() }
fn Backlog.has_warning(self) -> Bool { @lines.any(line => line.kind == :warning) }

pub fn inform(message: Str) {
  Outbox.add(Line { kind: :progress, text: "turns: {message}\n" })
}

pub fn warn(message: Str) {
  Outbox.add(Line { kind: :warning, text: "turns: {message}\n" })
}

// Writes the lines for as long as `work` runs.
pub fn deliver_during<R>(work: fn() -> R) -> R { tasks.cancel_when(work, write_lines) }

// A line that the system refuses is dropped, since there's nowhere left to report that.
fn write_lines() {
  stream = Exec.standard_stream(:error)
  while changed.wait_for_item(() => Outbox.oldest()) is :ok(line) {
    if stream is :ok(conn) {
      while would_suspend_writer(conn) {
        if tasks.sleep(foreground_check) != :woke { return }
      }

      conn.add(line.text) catch _ {}
    }

    Outbox.remove_oldest()
  }
}

// Under `stty tostop`, a write from the background stops this whole program by SIGTTOU, which it
// can't catch, and the paused jobs would get no more turns.
fn would_suspend_writer(terminal: net.Conn) -> Bool {
  :ok(modes) = Exec.modes(terminal) else return false
  :ok(foreground) = Exec.foreground(terminal) else return false
  modes.has(:tostop) and foreground != Process.identity().process_group
}

// Waits briefly for all the lines so far, so that what's printed next comes after them.
pub fn catch_up() {
  _ = changed.wait_until(patience, () => Outbox.oldest() is none)
}

pub fn wait_for_warnings(limit: Duration) {
  _ = changed.wait_until(limit, () => not Outbox.has_warning())
}
