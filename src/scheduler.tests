// The scheduler's turns and verdicts, on readings that are made up.
import ./bench { Bench, calm, refilling, thrashing }
import ./helpers { second, usual }

type Minutes = Int where 1 <= it <= 10
type Seconds = Int where 1 <= it <= 40
type Gap = Int where 1 <= it <= 14
type Faults = Int where 0 <= it <= 32

fn Reading.disturbed_if(self, is_disturbed: Bool) -> Reading {
  Reading { ..self, has_resumed: is_disturbed, was_disturbed: is_disturbed }
}

// The length of a turn

// Plays jobs that thrash beside any other. After a resume, each first spends its own number of
// seconds on fetching its memory back. Returns the groups that ran in each second of a rotation.
fn rotation_of_rivals(warmups: [Int], rotation: Int, policy: Policy) -> List<List<JobId>> {
  var bench = Bench.new(warmups.size, policy), ran_for = copy warmups, groups = List<List<JobId>>()
  for _ in 0..=rotation {
    groups = bench.play_rotation(scene => {
      job = scene.job
      ran_for[job] = if scene.running.has(job) { ran_for[job] + 1 } else { 0 }
      rival_reading(ran_for[job], warmups[job], is_alone: scene.running.size == 1)
    })
  }

  groups
}

fn rival_reading(ran_for: Int, warmup: Int, is_alone: Bool) -> Reading {
  if ran_for == 0 { return Reading { usage: second(0, 0) } }
  Reading {
    usage: if ran_for > warmup and is_alone { second(100, 0) } else { second(1, 100) },
    resident_pages: 100 * min(ran_for, warmup),
    has_resumed: ran_for == 1,
  }
}

test "the job with the costliest warmup gets the longest turn, though its trial is split" {
  groups = rotation_of_rivals([16, 8, 8], rotation: 1, policy: usual)
  expect groups[0] == [0, 1]
  expect groups.count(group => group.has(0)) == 160
  expect groups.count(group => group == [1]) == 80 and groups.count(group => group == [2]) == 80
}

type Warmups = List<Seconds> where 2 <= it.size <= 4
type Rotation = Int where 1 <= it <= 6

test "in any rotation, each job runs for ten times its warmup without a break, up to the limit" (
  warmups: Warmups,
  rotation: Rotation,
  limit: Minutes,
) {
  groups = rotation_of_rivals(warmups, rotation, Policy { ..usual, max_turn: 1m * limit })
  for job, warmup in warmups {
    runs = groups.split_where(group => not group.has(job)).map(run => run.size)
    expect runs.any(seconds => seconds >= min(10 * warmup, 60 * limit))
    expect runs.all(seconds => seconds <= 60 * limit)
  }
}

test "a job whose turn runs out just as its group is split is still measured alone" {
  // Only the first job suffers, so the conflict can't be proved without it.
  var bench = Bench.new(2, Policy { ..usual, min_turn: 11s, max_turn: each(11s, 19s, 20s) })
  _ = bench.play(120, scene => {
    if scene.job == 0 and scene.running == [0, 1] { thrashing } else { calm }
  })

  expect bench.verdicts().has(:conflict)
}

// Every job that runs is fetching its memory back for good, once they've all thrashed for a while.
// The second job finishes in that second. Returns who's short of time after the first turn.
fn short_after_first_turn(job_count: Size, thrashes_for: Int, finishes_at: Int) -> List<JobId> {
  var bench = Bench.new(job_count, Policy { ..usual, max_turn: 1m })
  _ = bench.play(60, scene => {
    has_finished = scene.job == 1 and scene.now >= finishes_at
    Reading { ..refilling(max(scene.now - thrashes_for, 0)), has_finished }
  })

  expect bench.scheduler.turn.is_new()
  bench.scheduler.short_of_time.keys()
}

test short_after_first_turn {
  1, 0, 99  => []  // Nobody is paused.
  2, 0, 99  => []
  2, 0, 30  => []
  2, 10, 99 => []  // It only ran alone after a split.
}

// Resumes by someone else, and restless jobs

// Someone else resumes one of two calm jobs in each of these seconds. Returns the seconds in which
// the group is judged. A warmup and a window take 5 seconds each, and a turn takes 30.
fn judged_at(first_resumes: [Int], second_resumes: [Int]) -> List<Int> {
  var bench = Bench.new(2), judged = List<Int>()
  for now in 1..=45 {
    readings = [first_resumes, second_resumes].map(resumes => calm.disturbed_if(resumes.has(now)))
    if not bench.look(readings).is_empty() { judged.push(now) }
  }

  judged
}

test judged_at {
  [], []                 => [10, 15, 20, 25, 30, 40, 45]
  [5], []                => [15, 20, 25, 30, 40, 45]
  [5, 14, 21], []        => [15, 20, 25, 30, 40, 45]  // It stays restless after a judgment,
  [5, 14, 21, 33], []    => [15, 20, 25, 30, 43]      // but not into the next turn.
  [5, 16], []            => [15, 26, 40, 45]          // A judgment came between the two.
  [5], [8]               => [18, 23, 28, 40, 45]      // Each job has a count of its own.
  [5, 6, 9], [8, 10, 20] => [18, 23, 28, 40, 45]
}

type Gaps = List<Gap> where it.size <= 40

test "faults just after a resume split no group, however the resumes are spaced" (gaps: Gaps) {
  var bench = Bench.new(2)
  for gap in gaps {
    for since_resume in 0..gap {
      first = if since_resume <= 5 { thrashing } else { calm }
      findings = bench.look([first.disturbed_if(since_resume == 0), calm])
      expect findings.all(found => found.verdict == :runs_well)
      expect bench.running() == [0, 1]
    }
  }
}

test "a restless job that's paused doesn't keep the running one from being judged" {
  var bench = Bench.new(2)
  _ = bench.play(21, scene => {
    if scene.job == 1 { return calm.disturbed_if(true) }
    if scene.running == [0, 1] { thrashing } else { calm }
  })

  expect bench.verdicts() == [:suspected, :conflict]
}

test "a restless job's turn is as long as its measured warmup earns" {
  var bench = Bench.new(1)
  fetching = each(0, 8, 20)
  _ = bench.play_rotation(scene => refilling(min(scene.now, fetching)).disturbed_if(true))

  // The first resume's look and the 5 seconds after it are warmup in any case.
  expect bench.looks == 10 * max(fetching, 6)
}

test "a restless job's faults don't turn another's slow warmup into evidence" {
  var bench = Bench.new(2)
  restless = Reading { usage: second(1, 9000) }.disturbed_if(true)
  expect bench.play(59, scene => if scene.job == 0 { refilling(scene.now) } else { restless }) == []
}

test "what a job did while it was restless proves nothing, even once it's steady and alone" {
  var bench = Bench.new(2)
  _ = bench.play_rotation(scene => {
    // The first job is as slow alone, so only the second could prove the suspicion.
    if scene.job == 0 { return thrashing }
    if scene.running == [0, 1] { thrashing.disturbed_if(true) } else { calm }
  })

  expect bench.verdicts() == [:suspected]
}

// Jobs that share the disk

// What a job does in a second beside others. By itself, it only computes.
data Share { faults: Faults, is_restless: Bool = false }

// Returns the verdicts of the first rotation, once each.
fn verdicts_on_sharing(shares: [Share]) -> List<Verdict> {
  var bench = Bench.new(shares.size)
  _ = bench.play_rotation(scene => {
    share = shares[scene.job]
    reading = if scene.running.size == 1 {
      calm
    } else {
      Reading { usage: second(0, share.faults) }
    }

    reading.disturbed_if(share.is_restless)
  })

  Set.of(bench.verdicts()).keys()
}

test "rivals that share 64 faults a second take turns, however many they are" {
  count = each(2, 8, 64)
  shares = List.filled(count, Share { faults: 64 / count })
  expect verdicts_on_sharing(shares) == [:suspected, :conflict]
}

type Shares = List<Share> where 2 <= it.size <= 12

test "however rivals share the disk, just the sum of their steady faults decides" (shares: Shares) {
  steady = shares.filter(share => not share.is_restless).sum(share => share.faults)
  wanted: List<Verdict> = if steady >= usual.fault_rate {
    [:suspected, :conflict]
  } else {
    [:runs_well]
  }

  expect verdicts_on_sharing(shares) == wanted
}

test "a job that only waits for the disk proves nothing by one tick of useful time" {
  var bench = Bench.new(2)
  other = each(calm, Reading { usage: second(0, 190) })
  _ = bench.play(300, scene => {
    ticks = if scene.running == [0] and scene.now % 5 == 1 { 1 } else { 0 }
    if scene.job == 0 { Reading { usage: second(ticks, 190) } } else { other }
  })

  var verdicts = bench.verdicts()
  verdicts.dedup()
  expect verdicts == [:suspected, :runs_well]
}

type Permille = Int where 0 <= it <= 10

// A job that uses this much of a processor, and has these faults in each look, whatever else runs.
// Linux counts its time in whole ticks, and at some looks is one behind.
data Waiter { useful: Permille, faults: Faults, is_behind: [Bool; 7] }
type Waiters = List<Waiter> where 2 <= it.size <= 4

fn Waiter.counted(self, looks: Int, look: Duration) -> Duration {
  ticks = look.ms() * looks * @useful / 10_000
  10ms * if @is_behind[looks % 7] { ticks - 1 } else { ticks }
}

test "jobs that do the same in any company are measured once at most, and then stay together" (
  waiters: Waiters,
) {
  window = each(100ms, 300ms, 5s, 1m)
  policy = Policy { ..usual, warmup: window, window, min_turn: window * 2 }
  var bench = Bench.new(waiters.size, policy), counted = List.filled(waiters.size, 0s)
  for _ in 0..12 {
    _ = bench.play_rotation(scene => {
      waiter = waiters[scene.job]
      useful_cpu = max(waiter.counted(scene.now, window / 5) - counted[scene.job], 0s)
      counted[scene.job] += useful_cpu
      Reading { usage: Usage { time: window / 5, useful_cpu, major_faults: waiter.faults } }
    })
  }

  verdicts = bench.verdicts()
  expect verdicts[0] != :conflict and verdicts[1..].all(verdict => verdict == :runs_well)
  expect not bench.scheduler.is_taking_turns()
}

// Plays jobs that run well together, but for the rivals, which thrash beside each other.
fn Scheduler.play(edit self, seconds: Int, rivals: [JobId] = []) -> List<Finding> {
  var findings = List<Finding>()
  for _ in 0..seconds {
    crowd = @rota.running().filter(job => rivals.has(job))
    findings.append(@observe(List.filled_by(@rota.standings.size, job => {
      if crowd.size > 1 and crowd.has(job) { thrashing } else { calm }
    })))

    @place_waiting()
  }

  findings
}

test "one add joins the running group, and later ones wait for its judgment as one add" {
  var scheduler = Scheduler.new(1, usual)
  _ = scheduler.play(each(0, 3, 9, 12, 25))
  scheduler.add(2)
  scheduler.add(1)
  expect scheduler.play(9) == []
  scheduler.add(1)
  expect scheduler.rota.running() == [0, 1, 2] and not scheduler.is_taking_turns()

  expect scheduler.play(1).map(found => found.jobs) == [[0, 1, 2]]
  scheduler.add(1)
  expect scheduler.play(9) == [] and scheduler.rota.running() == [0, 1, 2, 3, 4]
  expect scheduler.play(1).map(found => found.jobs) == [[0, 1, 2, 3, 4]]
  expect scheduler.rota.running() == [0, 1, 2, 3, 4, 5]
}

test "while jobs take turns, an add changes nothing until the next rotation" {
  var scheduler = Scheduler.new(2, usual)
  _ = scheduler.play(each(10..200), rivals: [0, 1])
  var without = copy scheduler
  scheduler.add(2)
  rotation = scheduler.rota.rotation
  while without.rota.rotation == rotation {
    expect scheduler.rota.running() == without.rota.running() and scheduler.turn == without.turn
    expect scheduler.play(1, rivals: [0, 1]) == without.play(1, rivals: [0, 1])
  }

  // The first two are still known to conflict, so each is tried with a newcomer.
  if rotation < 3 {
    expect scheduler.rota.running() == [0, 2]
    _ = scheduler.play(30, rivals: [0, 1])
    expect scheduler.rota.running() == [1, 3]
  }
}

test "jobs that waited for a group that's then split have their first turn in the next rotation" {
  var scheduler = Scheduler.new(1, usual), groups = List<List<JobId>>()
  scheduler.add(1)
  scheduler.add(1)
  while scheduler.rota.rotation == 0 {
    groups.push_unique(scheduler.rota.running())
    _ = scheduler.play(1, rivals: [0, 1])
  }

  expect groups == [[0, 1], [0], [1]] and scheduler.rota.running() == [0, 2]
}

test "a newcomer that's proved to conflict leaves the group as it was" {
  var scheduler = Scheduler.new(1, usual)
  _ = scheduler.play(10)
  scheduler.add(1)
  _ = scheduler.play(10)
  scheduler.add(1)
  expect scheduler.play(10, rivals: [0, 2]).map(found => found.verdict) == [:conflict]
  expect scheduler.rota.running() == [0, 1]
}

test "jobs that wait get turns even if the group is never judged" {
  var scheduler = Scheduler.new(1, Policy { ..usual, max_turn: 1m })
  scheduler.add(1)
  scheduler.add(1)
  for now in 1..=120 {
    expect scheduler.rota.running() == [0, 1]
    _ = scheduler.observe(List.filled(3, Reading { ..thrashing, resident_pages: 100 * now }))
    scheduler.place_waiting()
  }

  expect scheduler.rota.running() == [2]
}

test "jobs that find nobody else unfinished start together, and one add may join them" {
  var scheduler = Scheduler.new(0, usual)
  for count in [2, 1, 1, 1] { scheduler.add(count) }
  expect scheduler.rota.running() == [0, 1, 2]

  _ = scheduler.observe(List.filled_by(5, job => Reading { ..calm, has_finished: job < 3 }))
  scheduler.place_waiting()
  for count in [1, 1] { scheduler.add(count) }
  expect scheduler.rota.running() == [3, 4, 5] and not scheduler.is_taking_turns()
}

type Lives = List<Gap> where 1 <= it.size <= 8
type Limit = Int where 11 <= it <= 40

// Two jobs begin to thrash after a while, and a short job is added after each gap, for good.
// Returns how long the two ran together from then on, before that was noticed.
fn thrashing_among_adds(gap: Gap, lives: Lives, calm_for: Seconds, limit: Limit) -> Int {
  var scheduler = Scheduler.new(2, Policy { ..usual, min_turn: 11s, max_turn: 1s * limit })
  var left: List<Int> = [9999, 9999], thrashed = 0, rotation_began = 0, owed = 2
  for now in 0..999 {
    if now % gap == 0 {
      left.push(lives[left.size % lives.size])
      scheduler.add(1)
    }

    running = scheduler.rota.running()
    rotation = scheduler.rota.rotation
    owed = max(owed, running.size)  // If the group is split, those that joined it get turns too.
    for job in running { left[job] -= 1 }
    is_thrashing = now >= calm_for and running.has(0) and running.has(1)
    if is_thrashing { thrashed += 1 }
    findings = scheduler.observe(List.filled_by(left.size, job => {
      reading = if is_thrashing and job < 2 { thrashing } else { calm }
      Reading { ..reading, has_finished: left[job] == 0 }
    }))

    if findings.any(found => found.verdict != :runs_well) { return thrashed }
    scheduler.place_waiting()
    if scheduler.rota.rotation != rotation {
      rotation_began = now
      owed = scheduler.rota.unfinished().size
    }

    expect now - rotation_began <= owed * limit
  }

  panic("the thrashing wasn't noticed")
}

test "however often short jobs are added, rotations end and thrashing is noticed" (
  gap: Gap,
  lives: Lives,
  calm_for: Seconds,
  limit: Limit,
) {
  // The jobs that end may spoil this turn and the next. The one after takes a warmup and a window.
  expect thrashing_among_adds(gap, lives, calm_for, limit) <= 5 + 2 * limit + 10
}

test "a newcomer that ends in every trial doesn't keep the others from being judged" {
  expect thrashing_among_adds(gap: each(1..=9), lives: [11, 1, 9], calm_for: 19, limit: 12) <= 39
}

// Returns the group that's running, and so many more, of which the last has just begun.
fn Scheduler.next_groups(edit self, count: Int, rivals: [JobId]) -> List<List<JobId>> {
  var groups: List<List<JobId>> = [@rota.running()]
  while groups.size <= count {
    _ = @play(1, rivals)
    if groups.last() != @rota.running() { groups.push(@rota.running()) }
  }

  groups
}

fn Scheduler.end_jobs(edit self, jobs: [JobId]) {
  _ = @observe(List.filled_by(@rota.standings.size, job => {
    Reading { ..calm, has_finished: jobs.has(job) }
  }))

  @place_waiting()
}

const three: List<JobId> = [0, 1, 2]

// The first has the turn, and the other two are due.
fn three_rivals() -> Scheduler {
  var scheduler = Scheduler.new(3, usual)
  _ = scheduler.play(10, rivals: three)
  scheduler
}

test "an urgent job takes the next turn, and from then on is an ordinary one" {
  var scheduler = three_rivals()
  scheduler.add(1, is_urgent: true)
  expect scheduler.next_groups(6, rivals: [0, 1, 2, 3]) == [[0], [3], [1], [2], [0, 1], [0], [1]]
  expect scheduler.next_groups(1, rivals: [0, 1, 2, 3]) == [[1], [2, 3]]
}

test "urgent jobs get a turn each by their numbers, and an ordinary newcomer waits as before" {
  var scheduler = three_rivals()
  scheduler.add(1)
  scheduler.add(2, is_urgent: true)
  scheduler.add(1, is_urgent: true)
  expect scheduler.next_groups(5, rivals: three) == [[0], [4], [5], [6], [1], [2]]
}

test "after the last turn of a rotation, an urgent job goes before the next begins" {
  var scheduler = three_rivals()
  _ = scheduler.next_groups(2, rivals: three)
  scheduler.add(1, is_urgent: true)
  expect scheduler.next_groups(1, rivals: three) == [[2], [3]] and scheduler.rota.rotation == 0
  expect scheduler.next_groups(1, rivals: three) == [[3], [0, 1]]
}

test "an urgent job follows one that finishes, unless it has finished too" {
  var scheduler = three_rivals()
  scheduler.add(4, is_urgent: true)
  scheduler.end_jobs([4])
  scheduler.end_jobs([0, 3])
  expect scheduler.next_groups(2, rivals: three) == [[5], [6], [1]]
}

test "an urgent job's turn is timed and judged like any other" {
  var scheduler = three_rivals(), seconds = 0
  scheduler.add(1, is_urgent: true)
  _ = scheduler.next_groups(1, rivals: three)
  (warmup, is_idle, length) = each((0, false, 30), (8, false, 80), (99, false, 900), (0, true, 10))
  while scheduler.rota.running() == [3] {
    seconds += 1
    fetching = Reading { ..thrashing, resident_pages: 100 * seconds }
    warm = if is_idle { Reading { usage: second(0, 0) } } else { calm }
    _ = scheduler.observe([calm, calm, calm, if seconds <= warmup { fetching } else { warm }])
  }

  expect seconds == length
}

type Early = Int where 10 <= it <= 400

test "while jobs take turns, even on trial, an urgent add leaves the turn alone" (seconds: Early) {
  var scheduler = Scheduler.new(each(2, 3), usual)
  _ = scheduler.play(seconds, rivals: [0, 1])
  var without = copy scheduler
  scheduler.add(1, is_urgent: true)
  loop {
    expect scheduler.rota.running() == without.rota.running() and scheduler.turn == without.turn
    expect scheduler.play(1, rivals: [0, 1]) == without.play(1, rivals: [0, 1])
    if without.turn.is_new() { break }
  }

  expect scheduler.rota.running() == [without.rota.standings.size]
}

test "an urgent job that joins the running group is no longer urgent" {
  var scheduler = Scheduler.new(2, usual)
  scheduler.add(1, is_urgent: true)
  expect scheduler.next_groups(3, rivals: three) == [[0, 1, 2], [0], [1], [2]]
}

test "an urgent job that waits for a judgment goes next if that splits the group" {
  // The shortest turn ends in the very look that splits it.
  max_turn = each(10s, 15m)
  var scheduler = Scheduler.new(1, Policy { ..usual, min_turn: 10s, max_turn })
  scheduler.add(1)
  scheduler.add(1)
  scheduler.add(1, is_urgent: true)
  if max_turn > 10s {
    expect scheduler.next_groups(1, rivals: [0, 1]) == [[0, 1], [0]]
  }

  expect scheduler.next_groups(2, rivals: [0, 1])[1..] == [[3], [1]]
}

test "otherwise it joins the group, even if that judgment ends the turn" {
  var scheduler = Scheduler.new(1, Policy { ..usual, min_turn: each(10s, 30s) })
  scheduler.add(1)
  scheduler.add(1, is_urgent: true)
  expect scheduler.next_groups(4, rivals: [0, 2]) == [[0, 1], [0, 1, 2], [0], [1], [2]]
}

test "if the group finishes first, it starts together with the others that waited" {
  var scheduler = Scheduler.new(1, usual)
  scheduler.add(1)
  scheduler.add(1)
  scheduler.add(2, is_urgent: true)
  scheduler.end_jobs([0, 1])
  expect scheduler.rota.running() == [2, 3, 4] and scheduler.admission.urgency.jobs.is_empty()
}

test "if the group is never judged, it waits as long as the others, and then goes first" {
  var scheduler = Scheduler.new(1, Policy { ..usual, max_turn: 1m })
  scheduler.add(1)
  scheduler.add(1)
  scheduler.add(1, is_urgent: true)
  for now in 1..=120 {
    expect scheduler.rota.running() == [0, 1]
    _ = scheduler.observe(List.filled(4, Reading { ..thrashing, resident_pages: 100 * now }))
    scheduler.place_waiting()
  }

  expect scheduler.next_groups(1, rivals: []) == [[3], [2]]
}

test "urgent jobs that arrive in each other's turns go next, but three at most in a stretch" {
  var scheduler = three_rivals(), groups = List<List<JobId>>()
  for _ in 0..12 {
    scheduler.add(1, is_urgent: true)
    groups.push(scheduler.next_groups(1, rivals: three)[1])
  }

  expect groups == [[3], [4], [5], [6], [1], [7], [8], [9], [10], [11], [2], [12]]
}

test "any number of urgent jobs that are waiting as a turn ends go in one stretch" {
  var scheduler = three_rivals()
  scheduler.add(20, is_urgent: true)
  expect scheduler.next_groups(21, rivals: three).find([1]) == 21
}

data Newcomer { life: Seconds, is_urgent: Bool }
type Stream = List<Newcomer> where 1 <= it.size <= 6

// Three rivals take turns for good, and after each gap a job is added that ends once it has run for
// its life. Returns how many rotations have ended.
fn rotations_among_adds(seconds: Int, gap: Int, stream: [Newcomer]) -> Int {
  var scheduler = three_rivals(), left: List<Int> = [9999, 9999, 9999]
  var owed = Set.of(three), urgent = List<JobId>(), ahead = List<JobId>(), deadline = 0
  for now in 0..seconds {
    if now % gap == 0 {
      newcomer = stream[left.size % stream.size]
      if newcomer.is_urgent { urgent.push(left.size) }
      left.push(newcomer.life)
      scheduler.add(1, newcomer.is_urgent)
    }

    running = scheduler.rota.running()
    rotation = scheduler.rota.rotation
    if running.any(job => urgent.has(job)) {
      ahead = [urgent.remove(0)]
      expect running == ahead and now <= deadline
    } else if running != ahead {
      // The rotation goes on after the jobs that are urgent by now, and three more.
      ahead.clear()
      deadline = now + 30 * (urgent.size + 3)
    }

    owed.retain(job => not running.has(job))
    for job in running { left[job] -= 1 }
    is_crowded = running.count(job => three.has(job)) > 1
    _ = scheduler.observe(left.map(life => {
      Reading { ..if is_crowded { thrashing } else { calm }, has_finished: life == 0 }
    }))

    scheduler.place_waiting()
    if scheduler.rota.rotation != rotation {
      expect owed.is_empty()
      owed = Set.of(scheduler.rota.unfinished())
    }
  }

  scheduler.rota.rotation
}

type Spacing = Int where 5 <= it <= 40

test "among urgent adds, the rotation goes on and skips nobody, and each of them first runs alone" (
  gap: Spacing,
  stream: Stream,
) {
  _ = rotations_among_adds(600, gap, stream)
}

test "rotations end though an urgent job is always waiting" {
  life = each(5, 12, 30)
  expect rotations_among_adds(2000, gap: life, stream: [Newcomer { life, is_urgent: true }]) >= 2
}

test "a job that's still urgent as a rotation begins isn't tried with others" {
  var scheduler = three_rivals()
  _ = scheduler.next_groups(2, rivals: three)
  scheduler.add(1, is_urgent: true)
  scheduler.end_jobs([1, 2])
  scheduler.add(4, is_urgent: true)
  for job in 3..7 { scheduler.end_jobs([job]) }
  expect scheduler.rota.rotation == 1
  expect scheduler.next_groups(1, rivals: []) == [[0], [7]]
}
