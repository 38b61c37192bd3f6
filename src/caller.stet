// Calls a run that was started with --listen.
import net
import streams
import system
import tasks
import ./protocol { Call }

const patience = 5s

// A caller inside a job is paused with it, and a pause uses up only one of these parts.
const patience_parts = 20

pub data NoRun {}

pub fn ask_for_summary(path: Path) -> Text {
  with_patience(() => {
    line = connect(path)
    line.add(protocol.encode(Call.status)) catch _ { fail NoRun {} }
    var reader = streams.LineReader.new(system.no_limit)
    protocol.next<Text>(line, edit reader) else fail NoRun {}
  })
}

fn connect(path: Path) -> net.Conn {
  line = net.connect_at(path) catch _ { fail NoRun {} }
  if not protocol.is_own_user(line) { fail NoRun {} }
  line
}

// Cancels the work if the run takes too long over it.
fn with_patience<R, E>(work: fn() -> R fails E) -> R {
  tasks.cancel_when(work, () => {
    for _ in 0..patience_parts { _ = tasks.sleep(patience / patience_parts) }
  })
}
