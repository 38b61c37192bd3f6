// The scheduler's turns and verdicts, on readings that are made up.
import ./bench { Bench, calm, refilling, thrashing }
import ./helpers { Gap, Minutes, Seconds, second, usual }

type Faults = Int where 0 <= it <= 32

fn Reading.disturbed_if(self, is_disturbed: Bool) -> Reading {
  Reading { ..self, has_resumed: is_disturbed, was_disturbed: is_disturbed }
}

// The length of a turn

// Plays jobs that thrash beside any other. After a resume, each first spends its own number of
// seconds on fetching its memory back. Returns the groups that ran in each second of a rotation.
fn rotation_of_rivals(warmups: [Int], rotation: Int, policy: Policy) -> List<List<JobId>> {
  var bench = Bench.new(warmups.size, policy), ran_for = copy warmups, groups = List<List<JobId>>()
  for _ in 0..=rotation {
    groups = bench.play_rotation(scene => {
      job = scene.job
      ran_for[job] = if scene.running.has(job) { ran_for[job] + 1 } else { 0 }
      rival_reading(ran_for[job], warmups[job], is_alone: scene.running.size == 1)
    })
  }

  groups
}

fn rival_reading(ran_for: Int, warmup: Int, is_alone: Bool) -> Reading {
  if ran_for == 0 { return Reading { usage: second(0, 0) } }
  Reading {
    usage: if ran_for > warmup and is_alone { second(100, 0) } else { second(1, 100) },
    resident_pages: 100 * min(ran_for, warmup),
    has_resumed: ran_for == 1,
  }
}

test "the job with the costliest warmup gets the longest turn, though its trial is split" {
  groups = rotation_of_rivals([16, 8, 8], rotation: 1, policy: usual)
  expect groups[0] == [0, 1]
  expect groups.count(group => group.has(0)) == 160
  expect groups.count(group => group == [1]) == 80 and groups.count(group => group == [2]) == 80
}

type Warmups = List<Seconds> where 2 <= it.size <= 4
type Rotation = Int where 1 <= it <= 6

test "in any rotation, each job runs for ten times its warmup without a break, up to the limit" (
  warmups: Warmups,
  rotation: Rotation,
  limit: Minutes,
) {
  groups = rotation_of_rivals(warmups, rotation, Policy { ..usual, max_turn: 1m * limit })
  for job, warmup in warmups {
    runs = groups.split_where(group => not group.has(job)).map(run => run.size)
    expect runs.any(seconds => seconds >= min(10 * warmup, 60 * limit))
    expect runs.all(seconds => seconds <= 60 * limit)
  }
}

test "a job whose turn runs out just as its group is split is still measured alone" {
  // Only the first job suffers, so the conflict can't be proved without it.
  var bench = Bench.new(2, Policy { ..usual, min_turn: 11s, max_turn: each(11s, 19s, 20s) })
  _ = bench.play(120, scene => {
    if scene.job == 0 and scene.running == [0, 1] { thrashing } else { calm }
  })

  expect bench.verdicts().has(:conflict)
}

// Every job that runs is fetching its memory back for good, once they've all thrashed for a while.
// The second job finishes in that second. Returns who's short of time after the first turn.
fn short_after_first_turn(job_count: Size, thrashes_for: Int, finishes_at: Int) -> List<JobId> {
  var bench = Bench.new(job_count, Policy { ..usual, max_turn: 1m })
  _ = bench.play(60, scene => {
    has_finished = scene.job == 1 and scene.now >= finishes_at
    Reading { ..refilling(max(scene.now - thrashes_for, 0)), has_finished }
  })

  expect bench.scheduler.turn.is_new()
  bench.short_of_time
}

test short_after_first_turn {
  1, 0, 99  => []  // Nobody is paused.
  2, 0, 99  => []
  2, 0, 30  => []
  2, 10, 99 => []  // It only ran alone after a split.
}

// Resumes by someone else, and restless jobs

// Someone else resumes one of two calm jobs in each of these seconds. Returns the seconds in which
// the group is judged. A warmup and a window take 5 seconds each, and a turn takes 30.
fn judged_at(first_resumes: [Int], second_resumes: [Int]) -> List<Int> {
  var bench = Bench.new(2), judged = List<Int>()
  for now in 1..=45 {
    readings = [first_resumes, second_resumes].map(resumes => calm.disturbed_if(resumes.has(now)))
    if not bench.look(readings).is_empty() { judged.push(now) }
  }

  judged
}

test judged_at {
  [], []                 => [10, 15, 20, 25, 30, 40, 45]
  [5], []                => [15, 20, 25, 30, 40, 45]
  [5, 14, 21], []        => [15, 20, 25, 30, 40, 45]  // It stays restless after a judgment,
  [5, 14, 21, 33], []    => [15, 20, 25, 30, 43]      // but not into the next turn.
  [5, 16], []            => [15, 26, 40, 45]          // A judgment came between the two.
  [5], [8]               => [18, 23, 28, 40, 45]      // Each job has a count of its own.
  [5, 6, 9], [8, 10, 20] => [18, 23, 28, 40, 45]
}

type Gaps = List<Gap> where it.size <= 40

test "faults just after a resume split no group, however the resumes are spaced" (gaps: Gaps) {
  var bench = Bench.new(2)
  for gap in gaps {
    for since_resume in 0..gap {
      first = if since_resume <= 5 { thrashing } else { calm }
      findings = bench.look([first.disturbed_if(since_resume == 0), calm])
      expect findings.all(found => found.verdict == :runs_well)
      expect bench.running() == [0, 1]
    }
  }
}

test "a restless job that's paused doesn't keep the running one from being judged" {
  var bench = Bench.new(2)
  _ = bench.play(21, scene => {
    if scene.job == 1 { return calm.disturbed_if(true) }
    if scene.running == [0, 1] { thrashing } else { calm }
  })

  expect bench.verdicts() == [:suspected, :conflict]
}

test "a restless job's turn is as long as its measured warmup earns" {
  var bench = Bench.new(1)
  fetching = each(0, 8, 20)
  _ = bench.play_rotation(scene => refilling(min(scene.now, fetching)).disturbed_if(true))

  // The first resume's look and the 5 seconds after it are warmup in any case.
  expect bench.looks == 10 * max(fetching, 6)
}

test "a restless job's faults don't turn another's slow warmup into evidence" {
  var bench = Bench.new(2)
  restless = Reading { usage: second(1, 9000) }.disturbed_if(true)
  expect bench.play(59, scene => if scene.job == 0 { refilling(scene.now) } else { restless }) == []
}

test "what a job did while it was restless proves nothing, even once it's steady and alone" {
  var bench = Bench.new(2)
  _ = bench.play_rotation(scene => {
    // The first job is as slow alone, so only the second could prove the suspicion.
    if scene.job == 0 { return thrashing }
    if scene.running == [0, 1] { thrashing.disturbed_if(true) } else { calm }
  })

  expect bench.verdicts() == [:suspected]
}

// Jobs that share the disk

// What a job does in a second beside others. By itself, it only computes.
data Share { faults: Faults, is_restless: Bool = false }

// Returns the verdicts of the first rotation, once each.
fn verdicts_on_sharing(shares: [Share]) -> List<Verdict> {
  var bench = Bench.new(shares.size)
  _ = bench.play_rotation(scene => {
    share = shares[scene.job]
    reading = if scene.running.size == 1 {
      calm
    } else {
      Reading { usage: second(0, share.faults) }
    }

    reading.disturbed_if(share.is_restless)
  })

  Set.of(bench.verdicts()).keys()
}

test "rivals that share 64 faults a second take turns, however many they are" {
  count = each(2, 8, 64)
  shares = List.filled(count, Share { faults: 64 / count })
  expect verdicts_on_sharing(shares) == [:suspected, :conflict]
}

type Shares = List<Share> where 2 <= it.size <= 12

test "however rivals share the disk, just the sum of their steady faults decides" (shares: Shares) {
  steady = shares.filter(share => not share.is_restless).sum(share => share.faults)
  wanted: List<Verdict> = if steady >= usual.fault_rate {
    [:suspected, :conflict]
  } else {
    [:runs_well]
  }

  expect verdicts_on_sharing(shares) == wanted
}

test "a job that only waits for the disk proves nothing by one tick of useful time" {
  var bench = Bench.new(2)
  other = each(calm, Reading { usage: second(0, 190) })
  _ = bench.play(300, scene => {
    ticks = if scene.running == [0] and scene.now % 5 == 1 { 1 } else { 0 }
    if scene.job == 0 { Reading { usage: second(ticks, 190) } } else { other }
  })

  var verdicts = bench.verdicts()
  verdicts.dedup()
  expect verdicts == [:suspected, :runs_well]
}

type Permille = Int where 0 <= it <= 10

// A job that uses this much of a processor, and has these faults in each look, whatever else runs.
// Linux counts its time in whole ticks, and at some looks is one behind.
data Waiter { useful: Permille, faults: Faults, is_behind: [Bool; 7] }
type Waiters = List<Waiter> where 2 <= it.size <= 4

fn Waiter.counted(self, looks: Int, look: Duration) -> Duration {
  ticks = look.ms() * looks * @useful / 10_000
  10ms * if @is_behind[looks % 7] { ticks - 1 } else { ticks }
}

test "jobs that do the same in any company are measured once at most, and then stay together" (
  waiters: Waiters,
) {
  window = each(100ms, 300ms, 5s, 1m)
  policy = Policy { ..usual, warmup: window, window, min_turn: window * 2 }
  var bench = Bench.new(waiters.size, policy), counted = List.filled(waiters.size, 0s)
  for _ in 0..12 {
    _ = bench.play_rotation(scene => {
      waiter = waiters[scene.job]
      useful_cpu = max(waiter.counted(scene.now, window / 5) - counted[scene.job], 0s)
      counted[scene.job] += useful_cpu
      Reading { usage: Usage { time: window / 5, useful_cpu, major_faults: waiter.faults } }
    })
  }

  verdicts = bench.verdicts()
  expect verdicts[0] != :conflict and verdicts[1..].all(verdict => verdict == :runs_well)
  expect not bench.scheduler.is_taking_turns()
}
