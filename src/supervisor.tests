// The whole loop on a fake machine, whose processes thrash whenever two jobs run at once.
import exec { FakeExec, FakeStreams, Script, Scripts }
import sim
import sockets { FakeSignals }
import system { FakeDisk }
import unix { FakeProcess }
import ./helpers { process, stat_line, warnings_about }
import ./processes { Counters, Snapshot }
import ./wording

with Process, ProcessControl = FakeProcess { live_pids: [own_pid], own_pid }
with Exec, Scripts = FakeExec.new(), Net = FakeStreams.new()
with Fs, Disk, FileInfo, FileControl = FakeDisk.new(), Signals = FakeSignals.new()

const quick = Policy { warmup: 200ms, window: 500ms, min_turn: 1s, max_turn: 3s, fault_rate: 10 }
const tick = 100ms

// A job's pids are in the same hundred as its root's.
const roots = [100, 200, 300]
const stopped_by_hand = 299
const limited = 298  // It's too small to push anyone's pages out.
const bystander = 400
const own_pid = 500

data Task {
  parent: Int,
  is_stopped: Bool = false,
  cpu_ticks: Int = 0,
  faults: Int = 0,
  warmup: Int = 0,   // the ticks that it takes to fetch its memory back after a pause
  missing: Int = 0,  // how many of those are left
}

type Computer { tasks: Map<Int, Task> = Map(), signals_seen: Int = 0, forks: Int = 0 }

fn Computer.new() -> Computer {
  var computer = Computer {}
  for root in roots {
    computer.tasks[root] = Task { parent: 1 }
    computer.fork(root)
  }

  computer.tasks[stopped_by_hand] = Task { parent: 200, is_stopped: true }
  computer.tasks[bystander] = Task { parent: 1 }
  computer.publish()
  computer
}

fn Computer.fork(edit self, root: Int) {
  if @tasks.get(root)?.is_stopped != false { return }
  @forks += 1
  @tasks[root + @forks] = Task { parent: root }
}

fn Computer.end(edit self, pids: [Int]) {
  for pid in pids { _ = Fs.files.swap_remove("/proc/{pid}/stat") }
  @tasks.retain((pid, _) => not pids.has(pid))
}

fn Computer.publish(self) {
  ProcessControl.live_pids = @tasks.keys() + [own_pid]
  for pid, task in @tasks {
    // This is only written once a tick, and a process that showed as "R" would be waited for.
    state = if task.is_stopped { "T" } else { "D" }
    shown = Snapshot {
      ..process(pid, task.parent),
      resident_pages: 9 + 100 * (task.warmup - task.missing),
      own: Counters { user_cpu: 10ms * task.cpu_ticks, major_faults: task.faults },
    }

    Fs.files["/proc/{pid}/stat"] = stat_line(shown, state)
  }
}

fn Computer.take_signals(edit self) {
  signals = copy ProcessControl.sent_signals
  for sent in signals[@signals_seen..] {
    expect sent.pid != bystander and sent.pid != stopped_by_hand
    if edit @tasks.get(sent.pid) is some(task) { task.is_stopped = sent.what == :stop }
  }

  @signals_seen = signals.size
}

fn Computer.pids_of(self, root: Int) -> List<Int> {
  @tasks.keys().filter(pid => root <= pid < root + 100 and pid != stopped_by_hand)
}

fn Computer.paused(self) -> List<Int> {
  @tasks.keys().filter(pid => @tasks[pid].is_stopped and pid != stopped_by_hand)
}

fn Computer.running_jobs(self) -> List<Int> {
  roots.filter(root => @pids_of(root).any(pid => pid != limited and not @tasks[pid].is_stopped))
}

// Returns the jobs that ran in each tick.
fn Computer.play(edit self, ticks: Int) -> List<List<Int>> {
  var groups = List<List<Int>>()
  for _ in 0..ticks {
    running = @running_jobs()
    for _, edit task in @tasks {
      if task.is_stopped {
        task.missing = task.warmup
      } else if task.missing > 0 or running.size > 1 {
        task.faults += 10
        task.missing = max(task.missing - 1, 0)
      } else {
        task.cpu_ticks += 10
      }
    }

    groups.push(running)
    @publish()
    _ = tasks.sleep(tick)
    @take_signals()
  }

  groups
}

// Supervises the jobs until `act` returns, and then quits. However that ends, nothing stays paused.
fn supervise(act: fn(edit Computer)) { _ = effect_of(act) }

fn effect_of(act: fn(edit Computer)) -> Text {
  Exec.register("/proc/self/exe", Script { steps: [:read_to_end] })
  var computer = Computer.new()
  (_, report) = tasks.race(
    () => {
      _ = tasks.sleep(tick / 2)  // The ticks come between the looks.
      act(edit computer)
    },
    () => some(run_supervisor()) catch _ { none },
  )

  computer.take_signals()
  expect computer.paused() == []
  report else fail error.other("supervising failed")
}

// Otherwise each call of a fake takes 2 ms, and a look takes about a tick.
fn look_instantly() { sim.set_max_delay(0ms) }

fn run_supervisor() -> Text {
  var supervisor = Supervisor.new(quick, Progress.new(true))
  supervisor.attach(roots)
  supervisor.run([])
  supervisor.effect.report()
}

test "jobs that thrash together then run alone, in order, for a turn each" {
  look_instantly()
  supervise((edit computer) => {
    stretches = computer.play(33).chunks_by(group => group).map(run => (run[0], run.size))
    expect stretches == [([100, 200, 300], 7), ([100], 13), ([200], 10), ([300], 3)]
  })
}

test "whenever it quits, the summary has every turn so far, and all of their time" {
  look_instantly()
  ticks = each(1..40)
  report = effect_of((edit computer) => { _ = computer.play(ticks) })

  // The turns begin after these ticks, and it quits half a tick after the last.
  turns = [7, 20, 30].count(start => start <= ticks)
  if turns == 0 {
    expect report == "No job was paused.\n"
  } else {
    time = wording.clock_time(tick * (ticks - 7))
    expect report.contains("\n{turns.with_noun("turn", "turns")} took {time},")
  }
}

test "a failure to read the process table resumes every job" {
  look_instantly()
  expect supervise((edit computer) => {
    _ = computer.play(10)
    expect computer.running_jobs() == [100]
    Fs.files["/proc/600/stat"] = copy "damaged".bytes
    _ = computer.play(10)
  }) fails
}

test "Ctrl-Z resumes every job before the program stops, and the same turn goes on afterward" {
  look_instantly()
  supervise((edit computer) => {
    _ = computer.play(10)
    earlier = computer.signals_seen
    Signals.after(10ms, :tstp)

    // The fake doesn't stop the program, and shows it the resumes at the next tick.
    expect computer.play(3) == [[100], [100, 200, 300], [100]]
    expect ProcessControl.sent_signals[earlier..][..5].map(sent => (sent.what, sent.pid))
      == [(:cont, 303), (:cont, 300), (:cont, 202), (:cont, 200), (:stop, own_pid)]
  })
}

test "a job that's left with only a process stopped by hand gives up its turn after one window" {
  look_instantly()
  supervise((edit computer) => {
    _ = computer.play(8)
    computer.end(computer.pids_of(100) + computer.pids_of(200))
    expect computer.play(10).find([300]) == 8  // That's a look, the warmup and the window.
  })
}

type OneOfThree = Int where 0 <= it < 3
type Ticks = Int where 0 <= it <= 12
type Happening = forks | root_exits | job_exits | resumed_by_hand
data Event { delay: Ticks, job: OneOfThree, what: Happening }
type Events = List<Event> where it.size <= 6

fn Computer.undergo(edit self, root: Int, what: Happening) {
  match what {
    :forks => @fork(root)
    :root_exits => @end([root])
    :job_exits => @end(@pids_of(root))
    :resumed_by_hand => for pid in @pids_of(root) { @tasks[pid].is_stopped = false }
  }
}

fn Computer.expect_rules(self) {
  // One job runs with all of its processes, or two do on trial. But the turn may belong to a job
  // whose last process was stopped by hand.
  running = @running_jobs()
  expect running.size is 1 | 2 or (running == [] and @pids_of(200) == [])
  expect running.all(root => not @pids_of(root).any(pid => @tasks[pid].is_stopped))

  told = Exec.stdin_of(0)
  for pid in @paused() {
    expect told.lines().last_where(line => line.ends_with(" {pid}")) == "hold {pid} {pid}"
  }
}

test "whatever the jobs do, one of them runs, and the guardian knows of the rest" (events: Events) {
  look_instantly()
  supervise((edit computer) => {
    _ = computer.play(8)
    for event in events {
      for _ in 0..event.delay {
        _ = computer.play(1)
        computer.expect_rules()
      }

      computer.undergo(roots[event.job], event.what)
      _ = computer.play(2)
      computer.expect_rules()
    }
  })
}

test "every job gets its turn, even if things happen in the middle of a look" (events: Events) {
  supervise((edit computer) => {
    _ = computer.play(8)
    for event in events {
      _ = computer.play(event.delay)
      computer.undergo(roots[event.job], event.what)
    }

    ran = computer.play(70).flatten()  // This is over two of the longest turns.
    expect roots.all(root => ran.has(root) or computer.pids_of(root) == [])
  })
}

type Stretch = Int where 1 <= it <= 8
data Limiter { starts_at: Ticks, stops_for: Stretch, runs_for: Stretch, is_in_the_job: Bool }

// Stops and resumes a process of the second job. From outside, it does so even during a pause.
fn Computer.play_limited(edit self, ticks: Int, limiter: Limiter) -> List<List<Int>> {
  @tasks[limited] = Task { parent: 200 }
  var groups = List<List<Int>>(), clock = -limiter.starts_at
  for _ in 0..ticks {
    if not (limiter.is_in_the_job and @tasks[200].is_stopped) {
      phase = clock % (limiter.stops_for + limiter.runs_for)
      if clock >= 0 and phase == 0 { @tasks[limited].is_stopped = true }
      if phase == limiter.stops_for { @tasks[limited].is_stopped = false }
      clock += 1
    }

    groups.append(@play(1))
  }

  @end([limited])
  groups
}

test "however a job is stopped and resumed, each group is judged and gives up its turn" (
  limiter: Limiter,
) {
  look_instantly()
  supervise((edit computer) => {
    stretches = computer.play_limited(75, limiter).chunks_by(group => group)
    expect stretches.first_items(4).map(run => run[0]) == [[100, 200, 300], [100], [200], [300]]

    // A warmup and a window take 7 ticks, after the look that sees a resume. One resume may put
    // them off. The first job alone has earned a longer turn, by its faults in the first warmup.
    expect stretches[0].size <= 2 * 7
    expect stretches[2].size <= 2 * (1 + 7) and stretches[3].size <= 2 * (1 + 7)
  })
}

test "the resume that begins a turn doesn't count toward making its job restless" {
  look_instantly()
  supervise((edit computer) => {
    _ = computer.play(22)
    expect computer.running_jobs() == [200]

    // So this first resume by someone else puts off the judgment, and the end of the turn.
    limiter = Limiter { starts_at: 0, stops_for: 3, runs_for: 8, is_in_the_job: true }
    expect computer.play_limited(12, limiter).find([300]) == 11
  })
}

test "each --pid is checked for risks as it's attached" {
  supervise((edit computer) => { _ = computer.play(1) })
  expect roots.all(root => warnings_about("--pid {root}: leaving").size == 1)
}

type Warmup = Int where 0 <= it <= 45

test "just the jobs whose warmup fills a whole turn are warned of, once each" (
  warmups: [Warmup; 3],
) {
  look_instantly()
  supervise((edit computer) => {
    for job, root in roots {
      for pid in computer.pids_of(root) { computer.tasks[pid].warmup = warmups[job] }
    }

    _ = computer.play(240)  // By then, each job has had a turn to itself.
  })

  warnings = warnings_about("longer --max-turn")
  for job, warmup in warmups {
    wanted = if tick * warmup >= quick.max_turn { 1 } else { 0 }
    expect warnings.count(line => line.contains("job {job + 1} ")) == wanted
  }
}
