// The main loop. It looks at the jobs several times in each window, asks the scheduler who should
// run, and pauses the rest.
import error
import sockets
import tasks
import unix
import ./attach
import ./desk { Application, Bulletin, Desk }
import ./effect { Effect }
import ./jobs { Job }
import ./launch { Origin }
import ./messages
import ./pauser { Pauser }
import ./policy { Policy }
import ./processes { ProcessId, Table }
import ./progress { Progress }
import ./rota { JobId, Rota }
import ./scheduler { News, Reading, Scheduler }
import ./summary { Summary }
import ./usage

const looks_per_window = 5

// A job's eldest process may keep changing, and that mustn't make the loop spin.
const least_wait = 10ms

// Nor may a flood of adds, which would also leave the looks too short to measure anything.
const least_wait_to_add = 100ms

pub type Supervisor {
  policy: Policy,
  jobs: List<Job> = [],
  origins: List<Origin> = [],  // of the jobs
  pub readonly pauser: Pauser,
  pub readonly summary: Summary = Summary.new(),
  pub readonly effect: Effect = Effect.new(),
  progress: Progress,
  last_look: MonotonicTime,
  allowed: List<JobId> = [],         // the jobs that have been allowed to run since then
  released: Set<ProcessId> = Set(),  // the processes that were resumed for their turn since then
}

pub fn Supervisor.new(policy: Policy, progress: Progress) -> Supervisor {
  Supervisor { policy, pauser: Pauser.start(), progress, last_look: Clock.monotonic() }
}

// Makes jobs of processes that are already running. These are the first jobs.
pub fn Supervisor.attach(edit self, pids: [Int]) {
  require @jobs.is_empty()

  table = processes.read_table()
  roots = attach.find_roots(pids, table, Process.pid())
  @jobs = jobs.of_processes(roots, table)
  for root in roots {
    @register(root.name, root.id.pid, :pid)
    attach.warn_of_risks(root, table)
  }
}

pub fn Supervisor.report(self, paused: [JobId]) -> Text {
  "{@summary.report(paused)}\n{@effect.report()}"
}

// Starts the commands, and returns when every job has finished or this task is canceled. A run that
// begins with no jobs waits for some, and only a cancel ends it.
pub fn Supervisor.run(edit self, commands: [Text], is_listening: Bool = false) {
  // Whether it returns or fails, it resumes everything, and pauses nothing after that.
  claim Pauser.resume_all called
  claim before Pauser.pause(_, _) { not Pauser.resume_all called }
  claim after ProcessControl.signal_exact(pid, start_time, what) returned :done {
    what != :stop or ProcessControl.signal_exact(pid, start_time, :cont) called
  }

  // So `held` is left with every process that the system wouldn't resume.
  claim @pauser.has_lost_no_pause()

  // These wait for a reader, who may never come, so they can't be used while jobs may be paused.
  claim never uses Log
  claim never uses Stdout
  claim never uses Exec.standard_stream
  claim never uses messages.Outbox except [messages.inform, messages.warn]

  {
    for command in commands { @start(command) }
    sockets.receive_signals([:tstp], suspensions => @rotate(suspensions, is_listening))
  } catch e {
    @pauser.resume_all()
    if tasks.is_canceled() { return }
    fail e
  }

  @pauser.resume_all()
}

fn Supervisor.start(edit self, command_line: Str) {
  child = launch.start(command_line)
  pid = Exec.pid(child)
  @jobs.push(Job.of_session(pid))
  @register(command_line, pid, :command(child))
}

// Call this for each job that has been put in `jobs`, in their order.
fn Supervisor.register(edit self, title: Str, pid: Int, origin: Origin) {
  job = @origins.size
  @origins.push(origin)
  @summary.add_job(title, pid, is_added_command: origin is :added_command(_))
  @progress.added(job, title, pid)
}

fn Supervisor.rotate(edit self, suspensions: sockets.SignalQueue, is_listening: Bool) {
  claim @pauser.has_lost_no_pause()
  claim never uses Scheduler.observe except [Supervisor.step]
  claim never uses Scheduler.restart_turn except [Supervisor.suspend]

  // Each wait follows a step, and is limited to a fifth of a window while any job is unfinished.
  claim before wait(_, interval, _) {
    Supervisor.step.calls.size == wait.calls.size + 1 and interval == (old @policy).window / 5
  }

  stays = @jobs.is_empty()
  var scheduler = Scheduler.new(@jobs.size, @policy)
  @allowed = scheduler.rota.running()
  while not tasks.is_canceled() {
    invariant @pauser.has_lost_no_pause()
    invariant Supervisor.step.calls.size == wait.calls.size  // Steps and waits alternate.

    @step(edit scheduler)
    if is_listening { @post_bulletin(scheduler.rota.paused()) }
    if @allowed.is_empty() and not stays { return }
    eldest = @allowed.first().map(first => {
      @jobs[first].eldest() else panic("a running job hasn't finished")
    })

    signal = wait(eldest, @policy.window / looks_per_window, suspensions)
    if signal is some(:tstp) { @suspend(edit scheduler) }
  }

  // The summary should cover the time up to quitting.
  readings = as_cleanup(() => @look(processes.read_table()))
  @effect.record_look(all_used(readings))
}

fn Supervisor.post_bulletin(self, paused: [JobId]) {
  Desk.post(Bulletin {
    summary: @report(paused),
    processes: @jobs.map(job => job.live_processes()),
  })
}

// Handles Ctrl-Z. Nobody can hand out turns while this program is stopped, so every job runs.
fn Supervisor.suspend(edit self, edit scheduler: Scheduler) {
  claim @pauser.has_lost_no_pause() and @pauser.accounts_for(old @pauser)

  // It resumes everything before it stops, and afterward the same turn starts from its warmup.
  claim before ProcessControl.signal(_, _) {
    every id in (old @pauser).held { pauser.was_sent(id, :cont) }
  }

  claim ProcessControl.signal_exact(_, _, :stop) never called
  claim scheduler.rota == (old scheduler).rota
  claim if succeeds and ProcessControl.signal called { scheduler.turn.is_fresh() }

  own_pid = Process.pid()
  if own_pid == 1 { return }  // A container's first process can't be stopped from inside.

  @pauser.pause_only([])
  @allowed = scheduler.rota.unfinished()
  if ProcessControl.signal(own_pid, :stop) is :failed(reason) {
    fail error.other("can't suspend itself: {reason}")
  }

  // What the jobs did meanwhile says nothing about the group whose turn it is.
  _ = @look(processes.read_table())
  scheduler.restart_turn()
}

fn Supervisor.step(edit self, edit scheduler: Scheduler) {
  claim @pauser.has_lost_no_pause() and @pauser.accounts_for(old @pauser)

  // The scheduler is given each look once, and its answer is carried out. Only added jobs change
  // that, and they leave the turn's clock alone.
  claim before Scheduler.observe(given, readings) {
    identical(given, old scheduler) and last jobs.refresh returned seen and seen == readings
  }

  claim if succeeds { jobs.refresh.calls.size == 1 }
  claim if succeeds {
    any Scheduler.observe(answered, _) returned _ {
      scheduler.only_adds_to(answered)
        and (identical(answered, scheduler)
          or not answered.admission.waiting.is_empty()
          or Supervisor.admit called)
    }
  }

  claim if succeeds {
    every job: JobId { @allowed.has(job) == scheduler.rota.is_running(job) }
  }

  claim if succeeds { @has_paused_just_the_others() and @has_freed_the_allowed() }

  // Some job with a live process is allowed to run, unless all have finished.
  claim if succeeds {
    every job in 0..@jobs.size {
      if scheduler.rota.is_unfinished(job) {
        not @allowed.is_empty() and @jobs[job].eldest() is not none
      }
    }
  }

  applications = Desk.take_applications()  // The table has to be newer than their processes.
  table = processes.read_table()
  readings = @look(table)
  news = scheduler.observe(readings)
  @welcome(applications, table, edit scheduler)
  has_switched = @allowed != scheduler.rota.running()
  @allow_only(scheduler.rota.running())

  @tell(readings, news, scheduler)
  if has_switched { @progress.switched(scheduler.rota) }
}

// Passes on what a look has shown, to the summary and to the user.
fn Supervisor.tell(edit self, readings: [Reading], news: News, scheduler: Scheduler) {
  @effect.record_look(all_used(readings), news.warmup)
  @effect.record_plan(scheduler)
  for finding in news.findings {
    if @effect.record_finding(finding) { @progress.learned(finding) }
  }

  if news.short_of_time is some(job) { @progress.warn_of_short_turn(job) }
}

// Finds places for the jobs that were waiting, and then for those of each new add in turn.
fn Supervisor.welcome(
  edit self,
  applications: [Application],
  table: Table,
  edit scheduler: Scheduler,
) {
  proved require processes.is_keyed_by_pid(table) and are_in_step(@jobs, scheduler.rota)
  claim are_in_step(@jobs, scheduler.rota) and scheduler.only_adds_to(old scheduler)
  claim identical(@pauser, old @pauser) and @policy == old @policy
  claim identical(scheduler, old scheduler)
    or not (old scheduler).admission.waiting.is_empty()
    or Supervisor.admit called

  scheduler.place_waiting()
  for application in applications { @admit(application, table, edit scheduler) }
}

// The rota has every job, and each that it calls unfinished has a live process of its own.
spec fn are_in_step(all: [Job], turns: Rota) -> Bool {
  all.size == turns.standings.size and jobs.are_apart(all) and every at, job in all {
    if turns.is_unfinished(at) { job.eldest() is not none }
  }
}

// Takes in all the jobs of an add, or none of them. The table is that of the latest look.
fn Supervisor.admit(edit self, application: Application, table: Table, edit scheduler: Scheduler) {
  proved require processes.is_keyed_by_pid(table) and are_in_step(@jobs, scheduler.rota)
  claim are_in_step(@jobs, scheduler.rota) and scheduler.only_adds_to(old scheduler)

  // The jobs are all taken in if the caller was told so, and otherwise nothing changes.
  claim if Application.accept(application, old @jobs.size) returned true {
    @jobs.size == old @jobs.size + application.roots.size
      and scheduler.rota.standings.size
        == (old scheduler).rota.standings.size + application.roots.size
  } else {
    identical(self, old self) and identical(scheduler, old scheduler)
  }

  roots = application.roots
  all = attach.add_roots(@jobs, roots, table, Process.pid(), @pauser.guardian_pid()) catch e {
    return application.refuse(e)
  }

  if not application.accept(first: @jobs.size) { return }
  @jobs = all
  scheduler.add(roots.size, application.is_urgent)
  for root in roots {
    origin: Origin = if root.command is none { :pid } else { :added_command(root.id) }
    @register(root.title(table), root.id.pid, origin)
  }
}

fn all_used(readings: [Reading]) -> usage.Usage {
  usage.combined(readings.map(reading => reading.usage))
}

fn Supervisor.look(edit self, table: Table) -> List<Reading> {
  proved require processes.is_keyed_by_pid(table)
  claim if succeeds { jobs.are_apart(@jobs) and result.size == @jobs.size }
  claim if succeeds {
    every job, reading in result { reading.has_finished == (@jobs[job].eldest() is none) }
  }

  now = Clock.monotonic()
  readings = jobs.refresh(edit @jobs, table, now - replace(edit @last_look, now), @released)
  @released.clear()
  @summary.record(readings, @allowed)
  for job, reading in readings {
    if reading.has_finished and @summary.is_running(job) {
      @summary.record_outcome(job, launch.outcome_of(@origins[job]))
    }
  }

  readings
}

fn Supervisor.allow_only(edit self, allowed: [JobId]) {
  claim before ProcessControl.signal_exact(pid, start_time, what) {
    what != :stop or should_pause(ProcessId { start_time, pid }, old @jobs, allowed)
  }

  claim @pauser.has_lost_no_pause() and @pauser.accounts_for(old @pauser)
  claim if succeeds { @allowed == allowed and @has_paused_just_the_others() }
  claim if succeeds and jobs.are_apart(@jobs) { @has_freed_the_allowed() }

  // Every resume of its own is noted, so that it isn't taken for someone else's.
  claim if succeeds {
    every id: ProcessId {
      @released.has(id) == ((old @pauser).held.has(id) and not @pauser.held.has(id))
    }
  }

  held = @pauser.held
  @pauser.pause_only(members_of_others(@jobs, allowed))
  @released = held.difference(@pauser.held)
  @allowed = allowed
}

fn members_of_others(all: [Job], allowed: [JobId]) -> List<processes.Snapshot> {
  claim every at, job in all {
    allowed.has(at) or every member in job.members { result.has(member) }
  }

  claim every member in result {
    any at, job in all { not allowed.has(at) and job.members.has(member) }
  }

  var members = List<processes.Snapshot>()
  for at, job in all {
    if not allowed.has(at) { members.extend(job.members) }
  }

  members
}

// Whether the process is in a job that isn't allowed to run, and nobody has stopped it already.
spec fn should_pause(id: ProcessId, all: [Job], allowed: [JobId]) -> Bool {
  any at, job in all {
    not allowed.has(at)
      and any member in job.members { member.id == id and member.state == :active }
  }
}

spec fn Supervisor.has_paused_just_the_others(self) -> Bool {
  every id: ProcessId {
    pauser.was_sent(id, :stop) == should_pause(id, @jobs, @allowed)
  }
}

// No process of an allowed job is held, unless the system has just refused to resume it.
spec fn Supervisor.has_freed_the_allowed(self) -> Bool {
  every at, job in @jobs {
    every id in @pauser.held {
      if @allowed.has(at) and job.has(id) { pauser.is_stuck(id) }
    }
  }
}

// Returns the signal, if one cut the wait short.
fn wait(eldest: ProcessId?, interval: Duration, signals: sockets.SignalQueue) -> unix.SignalKind? {
  (_, _, signal) =
    tasks.race(() => wait_for_next_look(eldest, interval), wait_for_add, () => signals.next())
  signal
}

fn wait_for_add() {
  _ = tasks.sleep(least_wait_to_add)
  desk.wait_for_application()
}

// Wakes early if a running job's eldest process exits, so that the paused ones aren't left waiting
// with nothing running.
fn wait_for_next_look(running: ProcessId?, interval: Duration) {
  eldest = running else {
    _ = tasks.sleep(forever)
    return
  }

  _ = tasks.sleep(least_wait)
  tasks.limit_waits(interval - least_wait, () => {
    if ProcessControl.wait_for_exit(eldest.pid, eldest.start_time) is :failed(_) {
      _ = tasks.sleep(forever)  // The system can't watch it, so wait out the limit.
    }
  })
}
