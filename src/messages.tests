import exec { FakeExec, FakeStreams, Script, Scripts }

with Exec, Scripts = FakeExec.new(), Net = FakeStreams.new()

// Makes standard error a pipe to a pager, which reads nothing until the delay is over.
fn start_pager(delay: Duration) {
  Exec.register("pager", Script { steps: [:sleep(delay), :read_to_end] })
  options = exec.Start { input: :pipe, input_permit: exec.any_input() }
  :started(pager) = exec.start_detached("pager", options) else panic("it has a script")
  Exec.standard_stream.answer_next(:ok(Exec.stream(pager, :input) else panic("it has a pipe")))
}

test "a reader who keeps up gets every line in order, and causes no delay" {
  start_pager(0s)
  started = Clock.monotonic()
  deliver_during(() => {
    inform("one")
    warn("two")
    _ = tasks.sleep(1s)
    inform("three")
    catch_up()
  })

  expect Exec.stdin_of(0) == "turns: one\nturns: two\nturns: three\n"
  expect Clock.monotonic() - started == 1s
}

test "a stalled reader holds up no work, and loses progress but never a warning" {
  start_pager(1h)
  started = Clock.monotonic()
  deliver_during(() => {
    for _ in 0..300 {
      inform("x".repeat(10_000))
      _ = tasks.sleep(1s)
    }

    warn("look out")
    catch_up()
    expect Clock.monotonic() - started == 301s

    wait_for_warnings(forever)
    inform("all is well")
    catch_up()
  })

  written = Exec.stdin_of(0)
  expect 1_000_000 < written.size < 1_100_000
  expect written.ends_with("x\nturns: look out\nturns: all is well\n")
}

test "a warning that can never be written isn't waited for" {
  if each(true, false) {
    Exec.standard_stream.answer_next(:failed(:other))
  } else {
    start_pager(1h)
    Net.write.answer_next(:closed)
  }

  deliver_during(() => {
    warn("look out")
    wait_for_warnings(1s)
    expect not Outbox.has_warning()
  })
}
