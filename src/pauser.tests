import exec { FakeExec, FakeStreams, Script, Scripts }
import tasks
import unix { FakeProcess }
import ./processes

with Process, ProcessControl = FakeProcess { live_pids: [10, 11, 20, 21] }
with Exec, Scripts = FakeExec.new(), Net = FakeStreams.new()

fn started() -> Pauser {
  Exec.register("/proc/self/exe", Script { steps: [:read_to_end] })
  Pauser.start()
}

fn process(pid: Int, state: processes.State = :active) -> Snapshot {
  Snapshot { id: ProcessId { start_time: pid, pid }, state }
}

fn signals() -> Text {
  ProcessControl.sent_signals.map(sent => "{sent.what.name} {sent.pid}").join(", ")
}

test "the next group is resumed, children first, before the last is paused, parents first" {
  var pauser = started()
  pauser.pause_only([process(10), process(11)])
  pauser.pause_only([process(10, :stopped), process(11, :stopped)])
  pauser.pause_only([process(20), process(21)])
  expect signals() == "stop 10, stop 11, cont 11, cont 10, stop 20, stop 21"
}

test "quitting resumes what was paused here, and not what someone else stopped" {
  var pauser = started()
  pauser.pause_only([process(10), process(11, :stopped), process(20, :exited)])
  pauser.resume_all()
  expect signals() == "stop 10, cont 10" and pauser.held.is_empty()
  expect Exec.stdin_of(0) == "hold 10 10\nrelease 10 10\n"
}

test "a process that can't be paused isn't held, and is reported once" {
  var pauser = started()
  for _ in 0..2 {
    ProcessControl.signal_exact.answer_next(:failed(:denied))
    pauser.pause_only([process(10), process(99)])
  }

  expect pauser.held.is_empty() and messages.Outbox.add.calls.size == 1
}

test "a resume that fails doesn't stop the others, and is tried again" {
  var pauser = started()
  pauser.pause_only([process(10), process(11)])
  ProcessControl.signal_exact.answer_next(:failed(:other))
  pauser.resume_all()
  expect pauser.held.keys() == [process(11).id]

  pauser.pause_only([])
  expect signals() == "stop 10, stop 11, cont 10, cont 11"
}

test "a guardian that dies is replaced, and the new one is told what's held" {
  Exec.register_once("/proc/self/exe", Script { steps: [:sleep(1s)] })
  var pauser = started()
  pauser.pause_only([process(10)])
  _ = tasks.sleep(2s)
  pauser.pause_only([process(10, :stopped)])
  expect Exec.stdin_of(1) == "hold 10 10\n"
}
