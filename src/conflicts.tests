import ./helpers { second, usual }

// The other job only computes.
fn crowds_out_one_of_two(together: (Int, Int), alone: (Int, Int)) -> Bool {
  var knowledge = Knowledge.new(usual)
  knowledge.note_alone(0, second(alone.0, alone.1))
  first = second(together.0, together.1)
  window = Window { usages: Map.of_pairs([(0, first), (1, second(100, 0))]) }
  expect knowledge.is_suspect(window) == knowledge.is_proved_by(window, 0)
  knowledge.is_suspect(window)
}

// Each pair is a percentage of useful processor time, and the faults in a second.
test crowds_out_one_of_two {
  (2, 50), (100, 0)   => true
  (0, 50), (100, 0)   => true
  (2, 9), (100, 0)    => false  // It's slow, but not for want of memory.
  (90, 500), (100, 0) => false  // The disk keeps up.
  (49, 20), (100, 0)  => false  // They share one processor.
  (3, 30), (10, 100)  => false  // It reads a mapped file, and has to share the disk.
  (1, 50), (10, 100)  => true   // It's too large even alone, but company makes it far worse.
  (5, 50), (5, 0)     => false  // It records in real time, and keeps up.
  (100, 50), (400, 0) => true   // It has four threads.
  (0, 50), (2, 0)     => false  // That difference is too small to measure,
  (0, 50), (3, 0)     => true   // but this isn't.
}

fn thrashing_pair() -> Window {
  Window { usages: Map.of_pairs([(0, second(2, 50)), (1, second(100, 0))]) }
}

test "a suspicion is only proved by a job that does better alone" {
  var knowledge = Knowledge.new(usual)
  expect knowledge.is_suspect(thrashing_pair())
  expect not knowledge.is_proved_by(thrashing_pair(), 0)

  knowledge.note_alone(0, second(100, 0))
  knowledge.note_alone(1, second(100, 0))
  expect knowledge.is_proved_by(thrashing_pair(), 0)
  expect not knowledge.is_proved_by(thrashing_pair(), 1)
}

test "a restless job's faults are no evidence, but another's count against it" {
  var knowledge = Knowledge.new(usual)
  knowledge.note_alone(0, second(100, 0))
  restless = each(0, 1)
  window = Window { ..thrashing_pair(), restless: Set.of([restless]) }
  expect knowledge.is_suspect(window) == (restless == 1)
  expect knowledge.is_proved_by(window, 0) == (restless == 1)
}

// Counts the rotations that start before the condition holds.
fn Knowledge.rotations_until(edit self, holds: fn(Knowledge) -> Bool) -> Int {
  start = @rotation
  while not holds(self) { @start_rotation() }
  @rotation - start
}

test "a job that's as slow alone is excused for a while" {
  (alone, rotations) = each((second(2, 50), 20), (second(0, 8), 20), (second(0, 0), 4))
  var knowledge = Knowledge.new(usual)
  knowledge.note_alone(0, alone)
  expect knowledge.rotations_until(now => now.is_suspect(thrashing_pair())) == rotations
}

test "a conflict rules out the groups that contain it, and no others" {
  var knowledge = Knowledge.new(usual)
  knowledge.note_conflict([0, 2])
  expect not knowledge.allows([0, 2]) and not knowledge.allows([0, 1, 2])
  expect knowledge.allows([0, 1]) and knowledge.allows([2])
}

test "a conflict is retried less and less often, until the jobs run well" {
  var knowledge = Knowledge.new(usual)
  for rotations in [4, 4, 8, 16] {
    knowledge.note_conflict([0, 1])
    expect knowledge.rotations_until(now => now.allows([0, 1])) == rotations
  }

  knowledge.note_runs_well([0, 1])
  knowledge.note_conflict([0, 1])
  expect knowledge.rotations_until(now => now.allows([0, 1])) == 4
}
