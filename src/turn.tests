import ./helpers { second, usual }

// Plays one job's seconds, and returns the windows that came of them.
fn Turn.play(edit self, seconds: Int, each_second: Usage, growth: Int = 0) -> List<Usage> {
  var windows = List<Usage>()
  for _ in 0..seconds {
    sample = Sample { usages: [each_second], resident_pages: @peak_resident_pages + growth }
    if @observe(sample, usual) is some(window) { windows.append(window) }
  }

  windows
}

fn Turn.play_to_end(edit self, each_second: Usage, growth: Int = 0) -> Duration {
  while not @is_over(usual) { _ = @play(1, each_second, growth) }
  @elapsed
}

test "the first window starts where the warmup ends" {
  var turn = Turn.new()
  expect turn.play(5, second(0, 900)) == []
  expect turn.play(4, second(100, 1)) == []
  expect turn.play(1, second(100, 1)) == [Usage { time: 5s, useful_cpu: 5s, major_faults: 5 }]
}

test "faults are warmup for as long as the fetched pages stay" {
  var turn = Turn.new()
  expect turn.play(60, second(1, 100), growth: 100) == []
  expect turn.warmup_cost == 60s
  expect turn.play(5, second(1, 100)).map(window => window.major_faults) == [500]
}

test "a short stall in a long warmup isn't evidence" {
  var turn = Turn.new()
  expect turn.play(10, second(1, 100), growth: 100) == []
  expect turn.play(4, second(1, 100)) == []
  expect turn.play(10, second(1, 100), growth: 100) == []
  expect turn.play(5, second(100, 0)).map(window => window.major_faults) == [0]
}

test "a resume in the middle of a turn starts another warmup" {
  var turn = Turn.new()
  _ = turn.play(9, second(1, 100))
  resumed = Sample { usages: [second(1, 100)], resident_pages: 0, saw_resume: true }
  expect turn.observe(resumed, usual) is none
  expect turn.play(5, second(1, 100)) == []
  expect turn.play(5, second(100, 0)).map(window => window.major_faults) == [0]
}

fn length_with_warmup(seconds: Int) -> Duration {
  var turn = Turn.new()
  _ = turn.play(seconds, second(1, 100), growth: 100)
  turn.play_to_end(second(100, 0))
}

test length_with_warmup {
  0   => 30s
  3   => 30s
  4   => 40s
  60  => 10m
  200 => 15m
}

test "a warmup that never ends doesn't keep the turn" {
  var turn = Turn.new()
  expect turn.play_to_end(second(1, 100), growth: 100) == 15m
}

test "an idle group gives up its turn, but one that's busy in the kernel doesn't" {
  var idle = Turn.new(), copying = Turn.new()
  expect idle.play_to_end(second(0, 0)) == 10s
  expect copying.play_to_end(Usage { time: 1s, kernel_cpu: 300ms }) == 30s
}

// Plays each warmup, and then a window of thrashing that splits the group.
fn split_after(warmups: [Int]) -> Turn {
  var turn = Turn.new()
  for seconds in warmups {
    _ = turn.play(seconds, second(1, 100), growth: 100)
    expect turn.play(5, second(1, 100)).size == 1
    turn.split()
  }

  turn
}

fn length_with_splits(before: [Int], after: Int) -> Duration {
  var turn = split_after(before)
  _ = turn.play(after, second(1, 100), growth: 100)
  turn.play_to_end(second(100, 0))
}

test length_with_splits {
  [8], 0    => 80s
  [8], 7    => 150s
  [8, 6], 7 => 210s
  [60], 60  => 15m
}

test "jobs that are idle after a split give up the turn" {
  var turn = split_after([60])
  expect turn.play_to_end(second(0, 0)) == 75s
}

// Plays a turn of one minute, which ends with some other seconds after those spent fetching.
fn is_too_short_with(other_seconds: Int, cpu_percent: Int, major_faults: Int) -> Bool {
  var turn = Turn.new()
  _ = turn.play(60 - other_seconds, second(1, 100), growth: 100)
  _ = turn.play(other_seconds, second(cpu_percent, major_faults))
  turn.is_too_short(Policy { ..usual, max_turn: 1m })
}

test is_too_short_with {
  0, 0, 0    => true
  2, 0, 0    => true  // The disk has stalled.
  2, 1, 100  => true
  1, 100, 0  => false  // It has got to work, though it hasn't been judged.
  3, 0, 0    => false
  60, 1, 100 => false  // It's too large even alone, and more time wouldn't help.
}
