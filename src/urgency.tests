// When a job that's added with --next gets its turn.
import ./bench { Bench, calm, refilling, thrashing }
import ./helpers { Seconds, second, usual }
import ./policy { Policy }
import ./scheduler { Reading }

const three: List<JobId> = [0, 1, 2]

// The first has the turn, and the other two are due.
fn three_rivals() -> Bench {
  var bench = Bench.new(3)
  _ = bench.play_rivals(10, rivals: three)
  bench
}

// Returns the group that's running, and so many more, of which the last has just begun.
fn Bench.next_groups(edit self, count: Int, rivals: [JobId]) -> List<List<JobId>> {
  var groups: List<List<JobId>> = [@running()]
  while groups.size <= count {
    _ = @play_rivals(1, rivals)
    if groups.last() != @running() { groups.push(@running()) }
  }

  groups
}

test "an urgent job takes the next turn, and from then on is an ordinary one" {
  var bench = three_rivals()
  bench.add(1, is_urgent: true)
  expect bench.next_groups(6, rivals: [0, 1, 2, 3]) == [[0], [3], [1], [2], [0, 1], [0], [1]]
  expect bench.next_groups(1, rivals: [0, 1, 2, 3]) == [[1], [2, 3]]
}

test "urgent jobs get a turn each by their numbers, and an ordinary newcomer waits as before" {
  var bench = three_rivals()
  bench.add(1)
  bench.add(2, is_urgent: true)
  bench.add(1, is_urgent: true)
  expect bench.next_groups(5, rivals: three) == [[0], [4], [5], [6], [1], [2]]
}

test "after the last turn of a rotation, an urgent job goes before the next begins" {
  var bench = three_rivals()
  _ = bench.next_groups(2, rivals: three)
  bench.add(1, is_urgent: true)
  expect bench.next_groups(1, rivals: three) == [[2], [3]] and bench.rotation() == 0
  expect bench.next_groups(1, rivals: three) == [[3], [0, 1]]
}

test "an urgent job follows one that finishes, unless it has finished too" {
  var bench = three_rivals()
  bench.add(4, is_urgent: true)
  bench.end_jobs([4])
  bench.end_jobs([0, 3])
  expect bench.next_groups(2, rivals: three) == [[5], [6], [1]]
}

test "an urgent job's turn is timed and judged like any other" {
  var bench = three_rivals(), seconds = 0
  bench.add(1, is_urgent: true)
  _ = bench.next_groups(1, rivals: three)
  (warmup, is_idle, length) = each((0, false, 30), (8, false, 80), (99, false, 900), (0, true, 10))
  while bench.running() == [3] {
    seconds += 1
    fetching = refilling(seconds)
    warm = if is_idle { Reading { usage: second(0, 0) } } else { calm }
    _ = bench.look([calm, calm, calm, if seconds <= warmup { fetching } else { warm }])
  }

  expect seconds == length
}

type Early = Int where 10 <= it <= 400

test "while jobs take turns, even on trial, an urgent add leaves the turn alone" (seconds: Early) {
  var bench = Bench.new(each(2, 3))
  _ = bench.play_rivals(seconds, rivals: [0, 1])
  var without = copy bench
  bench.add(1, is_urgent: true)
  loop {
    expect bench.running() == without.running() and bench.scheduler.turn == without.scheduler.turn
    expect bench.play_rivals(1, rivals: [0, 1]) == without.play_rivals(1, rivals: [0, 1])
    if without.scheduler.turn.is_new() { break }
  }

  expect bench.running() == [without.scheduler.rota.standings.size]
}

test "an urgent job that joins the running group is no longer urgent" {
  var bench = Bench.new(2)
  bench.add(1, is_urgent: true)
  expect bench.next_groups(3, rivals: three) == [[0, 1, 2], [0], [1], [2]]
}

test "an urgent job that waits for a judgment goes next if that splits the group" {
  // The shortest turn ends in the very look that splits it.
  max_turn = each(10s, 15m)
  var bench = Bench.new(1, Policy { ..usual, min_turn: 10s, max_turn })
  bench.add(1)
  bench.add(1)
  bench.add(1, is_urgent: true)
  if max_turn > 10s { expect bench.next_groups(1, rivals: [0, 1]) == [[0, 1], [0]] }

  expect bench.next_groups(2, rivals: [0, 1])[1..] == [[3], [1]]
}

test "otherwise it joins the group, even if that judgment ends the turn" {
  var bench = Bench.new(1, Policy { ..usual, min_turn: each(10s, 30s) })
  bench.add(1)
  bench.add(1, is_urgent: true)
  expect bench.next_groups(4, rivals: [0, 2]) == [[0, 1], [0, 1, 2], [0], [1], [2]]
}

test "if the group finishes first, it starts together with the others that waited" {
  var bench = Bench.new(1)
  bench.add(1)
  bench.add(1)
  bench.add(2, is_urgent: true)
  bench.end_jobs([0, 1])
  expect bench.running() == [2, 3, 4] and bench.scheduler.admission.urgency.jobs.is_empty()
}

test "if the group is never judged, it waits as long as the others, and then goes first" {
  var bench = Bench.new(1, Policy { ..usual, max_turn: 1m })
  bench.add(1)
  bench.add(1)
  bench.add(1, is_urgent: true)
  _ = bench.play(120, scene => {
    expect scene.running == [0, 1]
    refilling(scene.now)
  })

  expect bench.next_groups(1, rivals: []) == [[3], [2]]
}

test "urgent jobs that arrive in each other's turns go next, but three at most in a stretch" {
  var bench = three_rivals(), groups = List<List<JobId>>()
  for _ in 0..12 {
    bench.add(1, is_urgent: true)
    groups.push(bench.next_groups(1, rivals: three)[1])
  }

  expect groups == [[3], [4], [5], [6], [1], [7], [8], [9], [10], [11], [2], [12]]
}

test "any number of urgent jobs that are waiting as a turn ends go in one stretch" {
  var bench = three_rivals()
  bench.add(20, is_urgent: true)
  expect bench.next_groups(21, rivals: three).find([1]) == 21
}

test "a job that's still urgent as a rotation begins isn't tried with others" {
  var bench = three_rivals()
  _ = bench.next_groups(2, rivals: three)
  bench.add(1, is_urgent: true)
  bench.end_jobs([1, 2])
  bench.add(4, is_urgent: true)
  for job in 3..7 { bench.end_jobs([job]) }
  expect bench.rotation() == 1
  expect bench.next_groups(1, rivals: []) == [[0], [7]]
}

data Newcomer { life: Seconds, is_urgent: Bool }
type Stream = List<Newcomer> where 1 <= it.size <= 6

// Three rivals take turns for good, and after each gap a job is added that ends once it has run for
// its life. Returns how many rotations have ended.
fn rotations_among_adds(seconds: Int, gap: Int, stream: [Newcomer]) -> Int {
  var bench = three_rivals(), left: List<Int> = [9999, 9999, 9999]
  var owed = Set.of(three), urgent = List<JobId>(), ahead = List<JobId>(), deadline = 0
  for now in 0..seconds {
    if now % gap == 0 {
      newcomer = stream[left.size % stream.size]
      if newcomer.is_urgent { urgent.push(left.size) }
      left.push(newcomer.life)
      bench.add(1, newcomer.is_urgent)
    }

    running = bench.running()
    rotation = bench.rotation()
    if running.any(job => urgent.has(job)) {
      ahead = [urgent.remove(0)]
      expect running == ahead and now <= deadline
    } else if running != ahead {
      // The rotation goes on after the jobs that are urgent by now, and three more.
      ahead.clear()
      deadline = now + 30 * (urgent.size + 3)
    }

    owed.retain(job => not running.has(job))
    for job in running { left[job] -= 1 }
    is_crowded = running.count(job => three.has(job)) > 1
    _ = bench.look(left.map(life => {
      Reading { ..if is_crowded { thrashing } else { calm }, has_finished: life == 0 }
    }))

    if bench.rotation() != rotation {
      expect owed.is_empty()
      owed = Set.of(bench.scheduler.rota.unfinished())
    }
  }

  bench.rotation()
}

type Spacing = Int where 5 <= it <= 40

test "among urgent adds, the rotation goes on and skips nobody, and each of them first runs alone" (
  gap: Spacing,
  stream: Stream,
) {
  _ = rotations_among_adds(600, gap, stream)
}

test "rotations end though an urgent job is always waiting" {
  life = each(5, 12, 30)
  expect rotations_among_adds(2000, gap: life, stream: [Newcomer { life, is_urgent: true }]) >= 2
}
