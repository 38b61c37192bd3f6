// Starts the user's commands, and finds out how they ended.
import error
import exec
import ./summary { Outcome }

// The command gets a session of its own. So it doesn't get this program's Ctrl-C, and the kernel
// doesn't hang up on it if this program dies while it's paused.
pub fn start(command_line: Str) -> exec.ChildId {
  options = exec.Start {
    output: :inherit,
    error: :inherit,
    passes_inherited_fds: true,
    group: :new_session,
  }

  match exec.start_detached(exec.any_program("/bin/sh", ["-c", "--", command_line]), options) {
    :started(child) => child
    :not_runnable => fail error.other("can't run /bin/sh")
    :failed(reason) => fail error.other("can't run /bin/sh: {reason}")
  }
}

// Reaps the shell, once none of its job's processes is left in the table. Until then, its zombie
// keeps the session's number from being reused.
pub fn collect(child: exec.ChildId) -> Outcome {
  if not Exec.has_ended(child) { return :hidden }
  match as_cleanup(() => exec.wait_for_end(child)) {
    :exited(0) => :done
    :exited(code) => :exited(code)
    :killed(signal) => :killed(signal)
    :gone | :timed_out => panic("a child that has ended is reaped once, without waiting")
  }
}
