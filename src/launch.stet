// Starts the user's commands, and finds out how they ended.
import error
import exec
import net
import tasks
import ./processes { ProcessId }
import ./summary { Outcome }

// It becomes the command's own shell once it has read a line. Bash would give up after TMOUT.
const held_shell = `TMOUT= read turns_gate && exec /bin/sh -c -- "$1" </dev/null`

// How a job came to the run, which says where its result is to be found.
pub type Origin =
  | pid  // It was already running.
  | command(exec.ChildId)
  | added_command(ProcessId)  // Its shell is its caller's child.

pub fn start(command_line: Str) -> exec.ChildId {
  start_shell(["-c", "--", command_line], :default)
}

// Shells that run nothing until they're released. If this is dropped first, they just exit.
pub type Held { pub readonly shells: List<exec.ChildId>, gate: net.Conn }

pub fn hold(command_lines: [Text]) -> Held {
  (input, gate) = match Exec.pipe() {
    :ok(reader, writer) => (reader, writer)
    :failed(reason) => fail error.other("can't make a pipe: {reason}")
  }

  shells = command_lines.map(command_line => {
    start_shell(["-c", held_shell, "/bin/sh", command_line], :conn(input.id()))
  })

  Held { shells, gate }
}

// A shell reads a byte at a time, so each takes one of these lines. That only fails if all have
// gone.
pub fn Held.release(self) {
  tasks.uncanceled(forever, () => @gate.add("\n".repeat(@shells.size))) catch _ {}
}

// The command gets a session of its own. So it doesn't get this program's Ctrl-C, and the kernel
// doesn't hang up on it if this program dies while it's paused.
fn start_shell(arguments: [Text], input: exec.Stdio) -> exec.ChildId {
  options = exec.Start {
    input,
    output: :inherit,
    error: :inherit,
    passes_inherited_fds: true,
    group: :new_session,
  }

  match exec.start_detached(exec.any_program("/bin/sh", arguments), options) {
    :started(child) => child
    :not_runnable => fail error.other("can't run /bin/sh")
    :failed(reason) => fail error.other("can't run /bin/sh: {reason}")
  }
}

// The name that tells a copy of this program that it's an agent.
pub const agent_name = "turns-agent"

// Has a copy of this program carry out the command line, and returns its exit code. The signals
// that end or stop this one don't reach that copy, which only sees its input end.
pub fn run_agent() -> u8 {
  options = exec.Start {
    input: :pipe,
    output: :inherit,
    error: :inherit,
    passes_inherited_fds: true,
    group: :new_session,
    argv0: agent_name,
  }

  command = exec.any_program("/proc/self/exe", Env.args().map(argument => "{argument}"))
  :started(agent) =
    exec.start_detached(command, options) else fail error.other("can't start its agent")
  :exited(code) = exec.wait_for_end(agent) else fail error.other("its agent was killed")
  u8(code)
}

// Call this once, when the job has finished.
pub fn outcome_of(origin: Origin) -> Outcome {
  match origin {
    :pid => :ended
    :command(shell) => collect(shell)
    :added_command(shell) => read_outcome(shell)
  }
}

// Reaps the shell, once none of its job's processes is left in the table. Until then, its zombie
// keeps the session's number from being reused.
pub fn collect(child: exec.ChildId) -> Outcome {
  if not Exec.has_ended(child) { return :hidden }
  match as_cleanup(() => exec.wait_for_end(child)) {
    :exited(0) => :done
    :exited(code) => :exited(code)
    :killed(signal) => :killed(signal)
    :gone | :timed_out => panic("a child that has ended is reaped once, without waiting")
  }
}

// The same for an added command, whose caller leaves the shell unreaped until it's told that the
// job has finished. So the run never has to wait for a caller to learn a result.
fn read_outcome(shell: ProcessId) -> Outcome {
  status = processes.wait_status(shell) else return :ended
  signal = status & 0x7f
  if signal != 0 { :killed(signal) } else if status == 0 { :done } else { :exited(status >> 8) }
}
