// When an added job gets to run. urgency.tests has the urgent ones.
import ./bench { Bench, calm, refilling, thrashing }
import ./helpers { Gap, Seconds, usual }
import ./policy { Policy }
import ./scheduler { Reading }

test "one add joins the running group, and later ones wait for its judgment as one add" {
  var bench = Bench.new(1)
  _ = bench.play(each(0, 3, 9, 12, 25), _ => calm)
  bench.add(2)
  bench.add(1)
  expect bench.play(9, _ => calm) == []
  bench.add(1)
  expect bench.running() == [0, 1, 2] and not bench.scheduler.is_taking_turns()

  expect bench.play(1, _ => calm).map(found => found.jobs) == [[0, 1, 2]]
  bench.add(1)
  expect bench.play(9, _ => calm) == [] and bench.running() == [0, 1, 2, 3, 4]
  expect bench.play(1, _ => calm).map(found => found.jobs) == [[0, 1, 2, 3, 4]]
  expect bench.running() == [0, 1, 2, 3, 4, 5]
}

test "while jobs take turns, an add changes nothing until the next rotation" {
  var bench = Bench.new(2)
  _ = bench.play_rivals(each(10..200), rivals: [0, 1])
  var without = copy bench
  bench.add(2)
  rotation = bench.rotation()
  while without.rotation() == rotation {
    expect bench.running() == without.running() and bench.scheduler.turn == without.scheduler.turn
    expect bench.play_rivals(1, rivals: [0, 1]) == without.play_rivals(1, rivals: [0, 1])
  }

  // The first two are still known to conflict, so each is tried with a newcomer.
  if rotation < 3 {
    expect bench.running() == [0, 2]
    _ = bench.play_rivals(30, rivals: [0, 1])
    expect bench.running() == [1, 3]
  }
}

test "jobs that waited for a group that's then split have their first turn in the next rotation" {
  var bench = Bench.new(1)
  bench.add(1)
  bench.add(1)
  groups = bench.play_rotation(scene => scene.among([0, 1]))
  expect Set.of(groups).keys() == [[0, 1], [0], [1]] and bench.running() == [0, 2]
}

test "a newcomer that's proved to conflict leaves the group as it was" {
  var bench = Bench.new(1)
  _ = bench.play(10, _ => calm)
  bench.add(1)
  _ = bench.play(10, _ => calm)
  bench.add(1)
  expect bench.play_rivals(10, rivals: [0, 2]).map(found => found.verdict) == [:conflict]
  expect bench.running() == [0, 1]
}

test "jobs that wait get turns even if the group is never judged" {
  var bench = Bench.new(1, Policy { ..usual, max_turn: 1m })
  bench.add(1)
  bench.add(1)
  _ = bench.play(120, scene => {
    expect scene.running == [0, 1]
    refilling(scene.now)
  })

  expect bench.running() == [2]
}

test "jobs that find nobody else unfinished start together, and one add may join them" {
  var bench = Bench.new(0)
  for count in [2, 1, 1, 1] { bench.add(count) }
  expect bench.running() == [0, 1, 2]

  bench.end_jobs([0, 1, 2])
  for count in [1, 1] { bench.add(count) }
  expect bench.running() == [3, 4, 5] and not bench.scheduler.is_taking_turns()
}

type Lives = List<Gap> where 1 <= it.size <= 8
type Limit = Int where 11 <= it <= 40

// Two jobs begin to thrash after a while, and a short job is added after each gap, for good.
// Returns how long the two ran together from then on, before that was noticed.
fn thrashing_among_adds(gap: Gap, lives: Lives, calm_for: Seconds, limit: Limit) -> Int {
  var bench = Bench.new(2, Policy { ..usual, min_turn: 11s, max_turn: 1s * limit })
  var left: List<Int> = [9999, 9999], thrashed = 0, rotation_began = 0, owed = 2
  for now in 0..999 {
    if now % gap == 0 {
      left.push(lives[left.size % lives.size])
      bench.add(1)
    }

    running = bench.running()
    rotation = bench.rotation()
    owed = max(owed, running.size)  // If the group is split, those that joined it get turns too.
    for job in running { left[job] -= 1 }
    is_thrashing = now >= calm_for and running.has(0) and running.has(1)
    if is_thrashing { thrashed += 1 }
    findings = bench.play(1, scene => {
      reading = if is_thrashing and scene.job < 2 { thrashing } else { calm }
      Reading { ..reading, has_finished: left[scene.job] == 0 }
    })

    if findings.any(found => found.verdict != :runs_well) { return thrashed }
    if bench.rotation() != rotation {
      rotation_began = now
      owed = bench.scheduler.rota.unfinished().size
    }

    expect now - rotation_began <= owed * limit
  }

  panic("the thrashing wasn't noticed")
}

test "however often short jobs are added, rotations end and thrashing is noticed" (
  gap: Gap,
  lives: Lives,
  calm_for: Seconds,
  limit: Limit,
) {
  // The jobs that end may spoil this turn and the next. The one after takes a warmup and a window.
  expect thrashing_among_adds(gap, lives, calm_for, limit) <= 5 + 2 * limit + 10
}

test "a newcomer that ends in every trial doesn't keep the others from being judged" {
  expect thrashing_among_adds(gap: each(1..=9), lives: [11, 1, 9], calm_for: 19, limit: 12) <= 39
}
