// A second process that resumes the paused jobs if this one can't. Where memory is short, the
// kernel may well kill this program, which then gets no chance to clean up.
//
// The guardian reads "hold PID START" and "release PID START" from a pipe. The pipe ends however
// this program does, and the guardian then resumes all that's still held.
import error
import exec
import io
import net
import sockets
import tasks
import unix
import ./processes { ProcessId }

pub const argument = "--be-guardian"

// A guardian that reads nothing for this long after its pipe has filled is taken to be lost.
const patience = 30s

pub type Guardian { child: exec.ChildId, pipe: net.ConnId }

pub fn Guardian.start() -> Guardian {
  options = exec.Start {
    input: :pipe,
    error: :inherit,
    group: :new_session,
    input_permit: exec.any_input(),
  }

  child = match exec.start_detached("/proc/self/exe --be-guardian", options) {
    :started(started) => started
    :not_runnable => fail error.other("can't start the guardian process")
    :failed(reason) => fail error.other("can't start the guardian process: {reason}")
  }

  Guardian { child, pipe: Exec.stream(child, :input) else panic("the input is a pipe") }
}

pub fn Guardian.has_died(self) -> Bool { Exec.has_ended(@child) }
pub fn Guardian.hold(self, id: ProcessId) { @send("hold", id) }
pub fn Guardian.release(self, id: ProcessId) { @send("release", id) }

fn Guardian.send(self, verb: Str, id: ProcessId) {
  tasks.limit_waits(patience, () => @pipe.add("{verb} {id.pid} {id.start_time}\n")) catch _ {
    fail error.other("the guardian process has stopped listening")
  }
}

// The guardian's own main. A signal that's sent to all of a user's processes mustn't end it first.
pub fn serve() {
  // A write may wait for its reader, so no resume comes after one.
  claim before ProcessControl.signal_exact(_, _, _) { not Log.line called }
  claim never uses Log except [Log.line]
  claim never uses Stdout

  sockets.receive_signals([:term, :int, :hup, :quit], _ => {
    var held = Set<ProcessId>(), warnings = List<LogLine>()
    io.each_stdin_line(line => apply(edit held, line)) catch e { warnings.push("turns: {e}") }
    for id in reverse held.keys().sorted() {
      if ProcessControl.signal_exact(id.pid, id.start_time, :cont) is :failed(reason) {
        if reason != :missing {
          warnings.push("turns: can't resume process {id.pid}: {reason}")
        }
      }
    }

    for warning in warnings { Log.line(warning) }
  })
}

fn apply(edit held: Set<ProcessId>, line: [u8]) {
  [verb, pid_text, start_text] = line.words().list() else fail error.other("a bad message")
  (some(pid), some(start_time)) =
    (pid_text.to_int(), start_text.to_int()) else fail error.other("a bad number")

  if pid <= 1 { fail error.other("a bad pid") }
  id = ProcessId { start_time, pid }
  if verb == "hold" { held.add(id) } else { _ = held.swap_remove(id) }
}
