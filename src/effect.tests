import ./helpers { second }

fn found(verdict: Verdict, take jobs: List<JobId>, cpu_percent: Int, faults: Int) -> Finding {
  Finding { verdict, jobs, together: second(cpu_percent, faults) }
}

test "the report sets taking turns beside each group that was tried" {
  var effect = Effect.new()
  expect effect.record_finding(found(:suspected, [0, 1, 2], 4, 200))
  expect effect.record_finding(found(:conflict, [0, 1, 2], 4, 200))
  expect effect.record_finding(found(:runs_well, [0, 2], 150, 1))
  expect not effect.record_finding(found(:runs_well, [0, 2], 198, 0))
  effect.record_look(second(4, 200), warmup: 1s)  // This is before any job is paused.
  for warmup in [20s, 40s] {
    effect.record_turns(is_taking_turns: true, is_new_turn: true)
    effect.record_look(Usage { time: 5m, useful_cpu: 390s, major_faults: 6000 }, warmup)
  }

  expect effect.report() == """
                                       useful CPU  major faults/s
    jobs 1, 2 and 3 thrashed together          4%             200
    jobs 1 and 3 ran well together           198%               0
    taking turns                             130%              20

    2 turns took 10m00s, of which 1m00s went on warming up.
    Useful work went 32.5 times as fast as when jobs 1, 2 and 3 thrashed.

    """
}

test "no gain is claimed without a proved conflict and a pace to compare with" {
  var effect = Effect.new()
  expect effect.report() == "No job was paused.\n"

  _ = effect.record_finding(found(:suspected, [0, 1], 0, 200))
  effect.record_turns(is_taking_turns: true, is_new_turn: false)
  effect.record_look(second(100, 0))
  expect effect.report().ends_with("No conflict was proved.\n")

  _ = effect.record_finding(found(:conflict, [0, 1], 0, 200))
  expect effect.report().ends_with("Together, jobs 1 and 2 did no measurable work.\n")
}
