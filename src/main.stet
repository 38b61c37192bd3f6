// turns [OPTIONS] [--pid PID]... [COMMAND...]
// turns --add PATH [--next] [--quiet] [--pid PID]... [COMMAND...]
// turns --status PATH
//
// Reads the command line, supervises the jobs, and prints the summary. Or it calls another run.
import cli
import io
import sockets
import system
import tasks
import unix
import ./attach
import ./caller
import ./door { Door }
import ./guardian
import ./launch
import ./messages
import ./pauser { Pauser }
import ./policy { Policy }
import ./progress { Progress }
import ./supervisor { Supervisor }

// This program never ends a process. It only pauses and resumes them, and tells a paused parent
// that a child has changed.
claim before ProcessControl.signal_exact(_, _, what) { what is :stop | :cont | :chld }
claim before ProcessControl.signal(_, what) { what is :stop | :cont }

// A job is signaled, and the guardian told to forget it, only by the functions whose claims say
// when. The one other signal is the program's own Ctrl-Z.
claim never uses ProcessControl.signal_exact except [
  Pauser.pause_only,
  Pauser.resume_all,
  guardian.serve,
]

claim never uses guardian.Guardian.release except [Pauser.pause_only, Pauser.resume_all]
claim never uses Supervisor.allow_only except [Supervisor.step]
claim never uses Pauser.pause_only except [Supervisor.allow_only, Supervisor.suspend]
claim never uses Pauser.pause_only except [Supervisor.run]
claim before ProcessControl.signal(pid, _) { Process.pid returned pid }

// No job's process is paused before the guardian has been told of it.
claim before ProcessControl.signal_exact(pid, start_time, what) {
  what != :stop or any guardian.Guardian.hold(_, id) returned _ {
    id.pid == pid and id.start_time == start_time
  }
}

// Runs jobs together, and has them take turns if they push each other out of memory.
data Options {
  commands: List<Text>,        // a job, as one quoted shell command
  pids: List<Int>,             // a job that's already running, with its descendants
  warmup: Span = 5s,           // the least time after a resume in which faults are only warmup
  window: Span = 5s,           // how long to watch a warm group before judging it
  min_turn: Span = 30s,        // the length of a turn whose warmup is quick
  max_turn: Span = 15m,        // the longest turn, however slow its warmup
  fault_rate: FaultRate = 10,  // a group's fewest major faults a second that can be thrashing
  quiet: Bool,                 // don't report progress
  listen: cli.File?,           // let --add and --status reach this run at PATH
  add: cli.File?,              // give the jobs to the run at PATH, and wait for them
  next: Bool,                  // with --add: the jobs go ahead of those waiting for a turn
  status: cli.File?,           // print the summary so far of the run at PATH
}
  where not next or add is not none, "--next can only be given with --add",
    commands.size + pids.size > 0 or listen is not none or status is not none,
    "name at least one job",
    min_turn <= max_turn, "--min-turn is above --max-turn",
    warmup + window < max_turn, "--max-turn has to be longer than --warmup and --window together"

Options is cli.Cli {
  commands as "COMMAND",
  pids as "-p --pid PID",
  quiet as "-q --quiet",
  listen as "--listen PATH",
  add as "--add PATH",
  status as "--status PATH"
}

// All that may be given with --add, and with --status.
data AddOptions { add: Text, commands: List<Text>, pids: List<Int>, next: Bool, quiet: Bool }

AddOptions is cli.Cli {
  commands as "COMMAND", pids as "-p --pid PID", quiet as "-q --quiet"
}

data StatusOptions is cli.Cli { status: Text }

// Linux counts processor time in steps of 10 ms, so a shorter time can't be measured.
type Span = Duration where it >= 100ms, "has to be at least 100ms"
type FaultRate = Int where it >= 1

// If quitting takes longer than this, the program is ended and its guardian resumes the jobs.
const grace = 30s

const job_failed: u8 = 1
const bad_usage: u8 = 2
const turns_failed: u8 = 3  // It couldn't supervise, reach a run or print the summary.

fn Options.policy(self) -> Policy {
  Policy {
    warmup: @warmup,
    window: @window,
    min_turn: @min_turn,
    max_turn: @max_turn,
    fault_rate: @fault_rate,
  }
}

fn supervise(options: Options) -> u8 {
  var door: Door? = none
  if options.listen is some(file) {
    door = Door.open(file.path()) catch e {
      return io.report(bad_usage, "turns: --listen {file}: {e.reason}")
    }
  }

  var supervisor = Supervisor.new(options.policy(), Progress.new(options.quiet))
  supervisor.attach(options.pids) catch attach.Refusal(refusal) { return report_refusal(refusal) }

  var exit_code: u8 = 0
  run(edit supervisor, options.commands, door) catch e { exit_code = report_trouble("{e}") }
  for id in supervisor.pauser.held {
    exit_code = report_trouble("process {id.pid} is still paused. Try: kill -CONT {id.pid}")
  }

  as_cleanup(messages.catch_up)
  as_cleanup(() => io.write_stdout(supervisor.report(paused: [])))
  if exit_code == 0 and supervisor.summary.has_failure() { job_failed } else { exit_code }
}

// The door closes as soon as this ends, since the summary may wait for its reader.
fn run(edit supervisor: Supervisor, commands: [Text], take door: Door?) {
  open = door else return supervisor.run(commands)
  open.serve_during(commands.size, () => supervisor.run(commands, is_listening: true))
}

fn add_jobs(file: cli.File, options: Options) -> u8 {
  if not has_only<AddOptions>() {
    return cli.report(cli.invalid("turns", "--add takes only a path, --next, --quiet and jobs"))
  }

  // An accepted command is only released a moment later, and killing the caller mustn't come
  // between the two. So an agent does the work, and stops at a safe point once the caller has gone.
  if Process.program_name() != :ok(launch.agent_name) {
    return launch.run_agent() catch e { io.report(turns_failed, "turns: {e}") }
  }

  tasks.cancel_when(
    () => messages.deliver_during(() => act_as_agent(file, options)),
    () => {
      _ = io.read_stdin() catch _ {}
    },
  )
}

fn act_as_agent(file: cli.File, options: Options) -> u8 {
  exit_code: u8 = {
    progress = Progress.new(options.quiet)
    outcomes = caller.add(file.path(), options.pids, options.commands, options.next, progress)
    if outcomes.any(outcome => outcome.is_failure()) { job_failed } else { 0 }
  } catch e {
    if tasks.is_canceled() { return turns_failed }
    match e {
      attach.Refusal(refusal) => report_refusal(refusal)
      caller.NoRun(_) => report_no_run(file)
      else => report_trouble("{e}")
    }
  }

  messages.catch_up()
  messages.wait_for_warnings(forever)
  exit_code
}

fn print_status(file: cli.File) -> u8 {
  if not has_only<StatusOptions>() {
    return cli.report(cli.invalid("turns", "--status takes only a path"))
  }

  summary = caller.ask_for_summary(file.path()) catch _ { return report_no_run(file) }
  io.write_stdout(summary) catch e { return io.report(turns_failed, "turns: {e}") }
  0
}

// An option that's given its default value can only be noticed by reading the command line again.
fn has_only<T: cli.Cli + Owned>() -> Bool {
  arguments = Env.args()
  _ = cli.parse<T>("turns", arguments.map(argument => argument[..])) catch _ { return false }
  true
}

fn report_refusal(refusal: attach.Refusal) -> u8 {
  io.report(bad_usage, "turns: --pid {refusal.pid}: {refusal.reason.message}")
}

fn report_no_run(file: cli.File) -> u8 {
  io.report(turns_failed, "turns: no run answers at {file}")
}

fn report_trouble(message: Str) -> u8 {
  messages.warn("{system.unquoted_line(message)}")
  turns_failed
}

fn supervise_until_signal(options: Options) -> u8 {
  (exit_code, received) = sockets.until_signal([:int, :term, :hup, :quit], grace, () => {
    supervise(options) catch e { report_trouble("{e}") }
  })

  messages.wait_for_warnings(if received is none { forever } else { messages.patience })
  if received is some(signal) { Signals.exit_with_signal(signal) }
  exit_code
}

fn main() -> u8 {
  if Env.args() is [only] and only == guardian.argument {
    guardian.serve()
    return 0
  }

  options = cli.read<Options>("turns") catch e { return cli.report(e) }
  if options.status is some(file) { return print_status(file) }
  if options.add is some(file) { return add_jobs(file, options) }
  messages.deliver_during(() => supervise_until_signal(options))
}
