import sockets { FakeSignals }
import system { FakeDisk, FakeStdin }
import unix { FakeProcess }
import ./helpers { process, stat_line }

with Process, ProcessControl = FakeProcess {
  parent: 9,
  live_pids: [10, 11, 12],
  start_times: Map.of_pairs([(10, 100), (11, 110), (12, 120)]),
},
  Signals = FakeSignals.new()

with Fs, Disk, FileInfo, FileControl = FakeDisk.new()

fn resumed() -> List<Int> {
  expect ProcessControl.sent_signals.all(sent => sent.what == :cont)
  ProcessControl.sent_signals.map(sent => sent.pid)
}

test "at the end of its input, it resumes what's still held, children first"
    with Stdin = FakeStdin.new("hold 10 100\nhold 11 110\nhold 12 120\nrelease 11 110\n") {
  serve()
  expect resumed() == [12, 10]
}

test "it leaves alone a process that has reused a pid"
    with Stdin = FakeStdin.new("hold 10 99\nhold 11 110\n") {
  serve()
  expect resumed() == [11]
}

test "it resumes what it knows of after a damaged message"
    with Stdin = FakeStdin.new("hold 10 100\nhold 1") {
  serve()
  expect resumed() == [10]
}

test "only a release takes a process off its list"
    with Stdin = FakeStdin.new("hold 10 100\nhol 10 100\n") {
  serve()
  expect resumed() == [10]
}

test "it resumes what's held once while this program is stopped, and stays on watch"
    with Stdin = FakeStdin.new("hold 10 100\nhold 11 110\nrelease 11 110\n") {
  (state, meanwhile) = each(("T", 1), ("S", 0))
  Fs.files["/proc/9/stat"] = stat_line(process(9), state)
  Stdin.after(1m, "hold 12 120\n")
  serve()
  expect resumed() == List.filled(meanwhile, 10) + [12, 10]
}
