import exec { FakeExec, FakeStreams, Script, Scripts }
import sim
import system { FakeDisk }
import tasks
import unix { FakeProcess }
import ./helpers { process, stat_line }

with Process, ProcessControl = FakeProcess { live_pids: [10, 11, 20, 21] }
with Exec, Scripts = FakeExec.new(), Net = FakeStreams.new()
with Fs, Disk, FileInfo, FileControl = FakeDisk.new()

fn started() -> Pauser {
  Exec.register("/proc/self/exe", Script { steps: [:read_to_end] })
  Pauser.start()
}

fn signals() -> Text {
  ProcessControl.sent_signals.map(sent => "{sent.what.name} {sent.pid}").join(", ")
}

test "the next group is resumed, children first, before the last is paused, parents first" {
  var pauser = started()
  pauser.pause_only([process(10), process(11)])
  pauser.pause_only([process(10, state: :stopped), process(11, state: :stopped)])
  pauser.pause_only([process(20), process(21)])
  expect signals() == "stop 10, stop 11, cont 11, cont 10, stop 20, stop 21"
}

test "quitting resumes what was paused here, and not what someone else stopped" {
  var pauser = started()
  pauser.pause_only([process(10), process(11, state: :stopped), process(20, state: :exited)])
  pauser.resume_all()
  expect signals() == "stop 10, cont 10" and pauser.held.is_empty()
  expect Exec.stdin_of(0) == "hold 10 10\nrelease 10 10\n"
}

test "a process that can't be paused isn't held, and is reported once" {
  var pauser = started()
  for _ in 0..2 {
    ProcessControl.signal_exact.answer_next(:failed(:denied))
    pauser.pause_only([process(10), process(99)])
  }

  expect pauser.held.is_empty() and messages.Outbox.add.calls.size == 1
}

test "a resume that fails doesn't stop the others, and is tried again" {
  var pauser = started()
  pauser.pause_only([process(10), process(11)])
  ProcessControl.signal_exact.answer_next(:failed(:other))
  pauser.resume_all()
  expect pauser.held.keys() == [process(11).id]

  pauser.pause_only([])
  expect signals() == "stop 10, stop 11, cont 10, cont 11"
}

test "a guardian that dies is replaced, and the new one is told what's held" {
  Exec.register_once("/proc/self/exe", Script { steps: [:sleep(1s)] })
  var pauser = started()
  pauser.pause_only([process(10)])
  _ = tasks.sleep(2s)
  pauser.pause_only([process(10, state: :stopped)])
  expect Exec.stdin_of(1) == "hold 10 10\n"
}

// The processes of a job, whose pids count up from `first_pid`. Each has an earlier one as its
// parent, or else none in the job, and stops only some time after it's sent a pause.
const first_pid = 10

// What a process does with SIGCHLD, as masks of signals.
table Hearing | blocked: Int | caught: Int {
  nothing     | 0            | 0
  handles     | 0            | 0x10000
  defers      | 0x10000      | 0x10000
  reads       | 0x10000      | 0
}

type Steps = Int where 1 <= it <= 3
type Millis = Int where 0 <= it <= 50
data Relative { steps_to_parent: Steps, time_to_stop: Millis, hearing: Hearing }
type Family = List<Relative> where it.size <= 5

fn snapshots(family: [Relative]) -> List<Snapshot> {
  List.filled_by(family.size, at => {
    process(first_pid + at, parent: first_pid + at - family[at].steps_to_parent)
  })
}

fn publish(pid: Int, state: Str, hearing: Hearing = :nothing) {
  line = stat_line(process(pid), state, blocked: hearing.blocked, caught: hearing.caught)
  Fs.files["/proc/{pid}/stat"] = line
}

// Plays the kernel until the whole family has stopped. It keeps only the first SIGCHLD that a
// process hasn't taken, and one that reads that message mustn't find a child's stop in it.
fn stop_when_told(family: [Relative]) {
  var stops_at = Map<Int, Int>(), has_message = Set<Int>(), signals_seen = 0, now = 0
  while stops_at.count((_, time) => time < now) < family.size {
    sent = copy ProcessControl.sent_signals
    for signal in sent[signals_seen..] {
      relative = family[signal.pid - first_pid]
      if signal.what == :chld {
        expect relative.hearing == :reads and stops_at[signal.pid] < now
        has_message.add(signal.pid)
        continue
      }

      parent = signal.pid - relative.steps_to_parent
      if parent >= first_pid {
        expect stops_at.get(parent) is some(time) and time < now
        expect family[parent - first_pid].hearing != :reads or has_message.has(parent)
      }

      stops_at[signal.pid] = now + relative.time_to_stop
    }

    signals_seen = sent.size
    for pid, time in stops_at {
      if time == now { publish(pid, "T", family[pid - first_pid].hearing) }
    }

    _ = tasks.sleep(1ms)
    now += 1
  }
}

test "no process of a job can tell that its child was paused" (family: Family) {
  sim.set_max_delay(0ms)
  wanted = snapshots(family)
  ProcessControl.live_pids = wanted.map(relative => relative.id.pid)
  for at, relative in family { publish(first_pid + at, "R", relative.hearing) }

  var pauser = started()
  _ = tasks.all(() => pauser.pause_only(wanted), () => stop_when_told(family))
  expect pauser.held.size == family.size
}

fn seconds_spent_on_parent(state: Str) -> Int {
  publish(10, state)
  var pauser = started()
  began = Clock.monotonic()
  pauser.pause_only([process(10), process(11, parent: 10)])
  expect signals() == "stop 10, stop 11"
  (Clock.monotonic() - began).seconds()
}

test "a parent that doesn't stop holds up its child's pause for a second at most" {
  (state, seconds) = each(("R", 1), ("D", 0), ("t", 0))
  expect seconds_spent_on_parent(state) == seconds
}

test "every job's parent is paused before any of them is waited for" {
  var pauser = started()
  pauser.pause_only([process(10), process(11, parent: 10), process(20), process(21, parent: 20)])

  expect signals() == "stop 10, stop 20, stop 11, stop 21"
}
