// turns [OPTIONS] [--pid PID]... [COMMAND...]
//
// Reads the command line, supervises the jobs, and prints the summary.
import cli
import io
import sockets
import system
import unix
import ./attach
import ./guardian
import ./messages
import ./pauser { Pauser }
import ./policy { Policy }
import ./progress { Progress }
import ./supervisor { Supervisor }

// This program never ends a process. It only pauses and resumes them, and tells a paused parent
// that a child has changed.
claim before ProcessControl.signal_exact(_, _, what) { what is :stop | :cont | :chld }
claim before ProcessControl.signal(_, what) { what is :stop | :cont }

// A job is signaled, and the guardian told to forget it, only by the functions whose claims say
// when. The one other signal is the program's own Ctrl-Z.
claim never uses ProcessControl.signal_exact except [
  Pauser.pause_only,
  Pauser.resume_all,
  guardian.serve,
]

claim never uses guardian.Guardian.release except [Pauser.pause_only, Pauser.resume_all]
claim never uses Supervisor.allow_only except [Supervisor.step]
claim never uses Pauser.pause_only except [Supervisor.allow_only, Supervisor.suspend]
claim never uses Pauser.pause_only except [Supervisor.run]
claim before ProcessControl.signal(pid, _) { Process.pid returned pid }

// No job's process is paused before the guardian has been told of it.
claim before ProcessControl.signal_exact(pid, start_time, what) {
  what != :stop or any guardian.Guardian.hold(_, id) returned _ {
    id.pid == pid and id.start_time == start_time
  }
}

// Runs jobs together, and has them take turns if they push each other out of memory.
data Options {
  commands: List<Text>,        // a job, as one quoted shell command
  pids: List<Int>,             // a job that's already running, with its descendants
  warmup: Span = 5s,           // the least time after a resume in which faults are only warmup
  window: Span = 5s,           // how long to watch a warm group before judging it
  min_turn: Span = 30s,        // the length of a turn whose warmup is quick
  max_turn: Span = 15m,        // the longest turn, however slow its warmup
  fault_rate: FaultRate = 10,  // the fewest major faults a second that can be thrashing
  quiet: Bool,                 // don't report progress
}
  where commands.size + pids.size > 0, "name at least one job",
    min_turn <= max_turn, "--min-turn is above --max-turn",
    warmup + window < max_turn, "--max-turn has to be longer than --warmup and --window together"

Options is cli.Cli {
  commands as "COMMAND", pids as "-p --pid PID", quiet as "-q --quiet"
}

// Linux counts processor time in steps of 10 ms, so a shorter time can't be measured.
type Span = Duration where it >= 100ms, "has to be at least 100ms"
type FaultRate = Int where it >= 1

// If quitting takes longer than this, the program is ended and its guardian resumes the jobs.
const grace = 30s

const job_failed: u8 = 1
const bad_usage: u8 = 2
const cannot_supervise: u8 = 3

fn Options.policy(self) -> Policy {
  Policy {
    warmup: @warmup,
    window: @window,
    min_turn: @min_turn,
    max_turn: @max_turn,
    fault_rate: @fault_rate,
  }
}

fn supervise(options: Options) -> u8 {
  var supervisor = Supervisor.new(options.policy(), Progress.new(options.quiet))
  supervisor.attach(options.pids) catch attach.Refusal(refusal) {
    return io.report(bad_usage, "turns: --pid {refusal.pid}: {refusal.reason.message}")
  }

  var exit_code: u8 = 0
  supervisor.run(options.commands) catch e { exit_code = report_trouble("{e}") }
  for id in supervisor.pauser.held {
    exit_code = report_trouble("process {id.pid} is still paused. Try: kill -CONT {id.pid}")
  }

  as_cleanup(messages.catch_up)
  as_cleanup(() => io.write_stdout("{supervisor.summary.report()}\n{supervisor.effect.report()}"))
  if exit_code == 0 and supervisor.summary.has_failure() { job_failed } else { exit_code }
}

fn report_trouble(message: Str) -> u8 {
  messages.warn("{system.unquoted_line(message)}")
  cannot_supervise
}

fn supervise_until_signal(options: Options) -> u8 {
  (exit_code, received) = sockets.until_signal([:int, :term, :hup, :quit], grace, () => {
    supervise(options) catch e { report_trouble("{e}") }
  })

  messages.wait_for_warnings(if received is none { forever } else { messages.patience })
  if received is some(signal) { Signals.exit_with_signal(signal) }
  exit_code
}

fn main() -> u8 {
  if Env.args() is [only] and only == guardian.argument {
    guardian.serve()
    return 0
  }

  options = cli.read<Options>("turns") catch e { return cli.report(e) }
  messages.deliver_during(() => supervise_until_signal(options))
}
