// A second process that resumes the paused jobs if this one can't. Where memory is short, the
// kernel may well kill this program, which then gets no chance to clean up.
//
// The guardian reads "hold PID START" and "release PID START" from a pipe. The pipe ends however
// this program does, and the guardian then resumes all that's still held. It also does that if it
// finds this program stopped.
import error
import exec
import io
import net
import sockets
import tasks
import unix
import ./processes { ProcessId }

pub const argument = "--be-guardian"

// A guardian that reads nothing for this long after its pipe has filled is taken to be lost.
const patience = 30s

// Nothing tells a child that its parent has been stopped.
const stop_check = 1s

pub type Verb = hold | release
pub data Message { verb: Verb, id: ProcessId }

pub type Guardian { child: exec.ChildId, pipe: net.ConnId }

pub fn Guardian.start() -> Guardian {
  options = exec.Start {
    input: :pipe,
    error: :inherit,
    group: :new_session,
    input_permit: exec.any_input(),
  }

  child = match exec.start_detached("/proc/self/exe --be-guardian", options) {
    :started(started) => started
    :not_runnable => fail error.other("can't start the guardian process")
    :failed(reason) => fail error.other("can't start the guardian process: {reason}")
  }

  Guardian { child, pipe: Exec.stream(child, :input) else panic("the input is a pipe") }
}

pub fn Guardian.pid(self) -> Int { Exec.pid(@child) }
pub fn Guardian.has_died(self) -> Bool { Exec.has_ended(@child) }

pub fn Guardian.hold(self, id: ProcessId) {
  claim if succeeds { @has_sent_only(Message { verb: :hold, id }) }

  @send(Message { verb: :hold, id })
}

pub fn Guardian.release(self, id: ProcessId) {
  claim if succeeds { @has_sent_only(Message { verb: :release, id }) }

  @send(Message { verb: :release, id })
}

spec fn Guardian.has_sent_only(self, message: Message) -> Bool {
  Guardian.send(self, message) returned _ and Guardian.send.calls.size == 1
}

fn Guardian.send(self, message: Message) {
  tasks.limit_waits(patience, () => @pipe.add("{message.line()}\n")) catch _ {
    fail error.other("the guardian process has stopped listening")
  }
}

// The guardian's own main. A signal that's sent to all of a user's processes mustn't end it first.
pub fn serve() {
  // A write may wait for its reader, so no resume comes after one.
  claim before ProcessControl.signal_exact(_, _, _) { not Log.line called }
  claim never uses Log except [Log.line]
  claim never uses Stdout

  // In the end it resumes every process that's still held.
  claim if succeeds {
    any read_held(_) returned held {
      every id in held {
        ProcessControl.signal_exact(id.pid, id.start_time, :cont) called
      }
    }
  }

  // It signals no other, and none before the end unless it has found this program stopped.
  claim before ProcessControl.signal_exact(_, _, what) { what == :cont }
  claim never uses ProcessControl.signal_exact except [resume]
  claim before resume(held, _) {
    follows_messages(held) and (read_held returned _ or last is_parent_stopped returned true)
  }

  sockets.receive_signals([:term, :int, :hup, :quit], _ => {
    var warnings = List<LogLine>()
    held = read_held(edit warnings)
    resume(held, edit warnings)
    for warning in warnings { Log.line(warning) }
  })
}

fn resume(held: Set<ProcessId>, edit warnings: List<LogLine>) {
  claim every id in held {
    ProcessControl.signal_exact(id.pid, id.start_time, :cont) called
  }

  claim before ProcessControl.signal_exact(pid, start_time, what) {
    what == :cont and held.has(ProcessId { start_time, pid })
  }

  for id in reverse held.keys().sorted() {
    if ProcessControl.signal_exact(id.pid, id.start_time, :cont) is :failed(reason) {
      if reason != :missing {
        warnings.push("turns: can't resume process {id.pid}: {reason}")
      }
    }
  }
}

// Reads messages until the pipe ends or one is damaged.
fn read_held(edit warnings: List<LogLine>) -> Set<ProcessId> {
  claim follows_messages(result)

  var held = Set<ProcessId>()
  {
    var input = io.stdin()
    while input.read_line() is some(line) {
      invariant follows_messages(held)

      message = parse(line)
      match message.verb {
        :hold => held.add(message.id)
        :release => _ = held.swap_remove(message.id)
      }

      // This program pauses them again when it's continued, and so sends more messages.
      if not held.is_empty() and is_stopped_before_more(edit input) { resume(held, edit warnings) }
    }
  } catch e {
    warnings.push("turns: {e}")
  }

  held
}

// Waits until there's more to read, or this program is found stopped.
fn is_stopped_before_more(edit input: io.Reader) -> Bool {
  while tasks.within(stop_check, () => input.fill(1) catch _ { 0 }) is :cut_short(0) {
    if is_parent_stopped() { return true }
  }

  false
}

// A failure to look mustn't end the guardian, and it looks again soon.
fn is_parent_stopped() -> Bool {
  parent = processes.read_one(Process.identity().parent) catch _ { return false }
  parent?.state == :stopped
}

// A process is held just if the latest message about it says so.
spec fn follows_messages(held: Set<ProcessId>) -> Bool {
  (every id in held { parse returned Message { verb: :hold, id: id } })
    and after parse(_) returned message {
      held.has(message.id) == (message.verb == :hold)
        or any parse(_) returned later { later.id == message.id }
    }
}

fn Message.line(self) -> Text { "{@verb.name} {@id.pid} {@id.start_time}" }

fn parse(line: [u8]) -> Message {
  (word, some(numbers)) = line.cut(' ') else fail error.other("a bad message")
  (pid_text, some(start_text)) = numbers.cut(' ') else fail error.other("a bad message")
  if word != "hold" and word != "release" { fail error.other("a bad message") }
  (some(pid), some(start_time)) =
    (pid_text.to_int(), start_text.to_int()) else fail error.other("a bad number")

  if pid <= 1 { fail error.other("a bad pid") }
  Message { verb: if word == "hold" { :hold } else { :release }, id: ProcessId { start_time, pid } }
}

pub proof fn message_reads_back(message: Message) {
  require message.id.pid > 1
  claim parse(message.line()) == message by { cases message.verb }
}
