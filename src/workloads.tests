// Whole workloads on the model laptop: that the right groups are found, and that work gets done.
import ./bench { Bench }
import ./helpers { Gap, Minutes, Seconds, usual }
import ./laptop { Laptop, Work }
import ./policy { Policy }
import ./rota { JobId }
import ./scheduler { Verdict }

// The scheduler at work on a model laptop. It checks the rules of fairness at every second.
type Run {
  laptop: Laptop,
  bench: Bench,
  seconds_with_a_pause: Int = 0,
  ran_this_rotation: Set<JobId> = Set(),
  added: Set<JobId> = Set(),  // in this rotation
}

fn Run.new(works: [Work], processors: Int = 2, policy: Policy = usual) -> Run {
  Run { laptop: Laptop.new(works, processors), bench: Bench.new(works.size, policy) }
}

fn Run.seconds(self) -> Int { @bench.looks }

fn Run.step(edit self) {
  running = @bench.running()
  rotation = @bench.rotation()
  expect not running.is_empty()
  @ran_this_rotation.extend(running)
  if running != @bench.scheduler.rota.unfinished() { @seconds_with_a_pause += 1 }

  _ = @bench.look(@laptop.run(running))
  if @bench.rotation() != rotation {
    expect @bench.scheduler.rota.unfinished()
      .all(job => @ran_this_rotation.has(job) or @added.has(job))
    @ran_this_rotation = Set()
    @added = Set()
  }
}

fn Run.add(edit self, works: [Work]) {
  for at, work in works {
    @laptop.add(work)
    @added.add(@bench.scheduler.rota.standings.size + at)
  }

  @bench.add(works.size)
}

fn Run.play(edit self, seconds: Int) {
  for _ in 0..seconds { @step() }
}

fn Run.finishes_within(edit self, seconds: Int) -> Bool {
  while not @laptop.is_done() and @seconds() < seconds { @step() }
  @laptop.is_done()
}

fn Run.groups(self, verdict: Verdict) -> List<List<JobId>> {
  Set.of(@bench.findings.filter(found => found.verdict == verdict).map(found => found.jobs)).keys()
}

fn run_to_end(works: [Work], processors: Int = 2) -> Run {
  var run = Run.new(works, processors)
  while not run.laptop.is_done() { run.step() }
  expect run.bench.scheduler.rota.unfinished().is_empty()
  run
}

// The time that the jobs take with no scheduler.
fn seconds_together(works: [Work]) -> Int {
  var laptop = Laptop.new(works), seconds = 0
  while not laptop.is_done() {
    _ = laptop.run(List.filled_by(works.size, job => job))
    seconds += 1
  }

  seconds
}

fn seconds_in_a_row(works: [Work]) -> Int { works.sum(work => seconds_together([work])) }

// The laptop has 10,000 pages.
fn jobs_of(sizes: [Int], seconds: Int) -> List<Work> { sizes.map(pages => Work { pages, seconds }) }

test "three jobs that can't share memory take little longer than in a row" {
  works = jobs_of([7000, 7000, 7000], 1800)
  run = run_to_end(works)
  expect seconds_together(works) > 40 * seconds_in_a_row(works)
  expect run.seconds() * 100 < 115 * seconds_in_a_row(works)
  expect run.groups(:conflict).sorted() == [[0, 1], [0, 1, 2], [0, 2], [1, 2]]
  expect run.groups(:runs_well) == []
}

test "the two jobs that fit together share a turn, and beat running in a row" {
  works = jobs_of([4000, 8000, 4000], 3600)
  run = run_to_end(works)
  expect run.groups(:runs_well) == [[0, 2]]
  expect run.seconds() * 100 < 81 * seconds_in_a_row(works)

  // The first job's long turns alone, before the pair is found, matter less to longer jobs.
  longer = jobs_of([4000, 8000, 4000], 7200)
  expect run_to_end(longer).seconds() * 100 < 77 * seconds_in_a_row(longer)
}

test "jobs that fit are never paused, however long they warm up" {
  run = run_to_end(jobs_of([3000, 3000, 3900], 300), processors: each(1, 2, 4))
  expect run.seconds_with_a_pause == 0
  expect run.groups(:suspected) == [] and run.groups(:conflict) == []
}

test "a job that's too large even alone isn't a conflict" {
  var run = Run.new([Work { pages: 40_000, seconds: 9999 }, Work { pages: 10, seconds: 9999 }], 2)
  run.play(600)
  expect run.groups(:conflict) == []
}

test "a group is split when one of its jobs grows, and rejoined when it shrinks" {
  var run = Run.new(jobs_of([3000, 3000], 99_999))
  run.play(300)
  expect run.seconds_with_a_pause == 0

  run.laptop.resize(0, 9000)
  run.play(600)
  expect run.groups(:conflict) == [[0, 1]]

  run.laptop.resize(0, 3000)
  run.play(1200)
  run.seconds_with_a_pause = 0
  run.play(600)
  expect run.seconds_with_a_pause == 0
}

test "retrying a conflict counts as a cost of taking turns" {
  var run = Run.new(jobs_of([7000, 7000], 99_999))
  while not run.bench.scheduler.is_taking_turns() { run.step() }
  for _ in 0..3000 {
    run.step()
    expect run.bench.scheduler.is_taking_turns()
  }

  expect run.bench.verdicts().count(verdict => verdict == :conflict) > 1
}

type Thousands = Int where 1 <= it <= 9
type Mix = List<(Thousands, Minutes)> where 1 <= it.size <= 6

test "any mix finishes in good time, and only groups that don't fit are blamed" (mix: Mix) {
  works = mix.map(((thousands, minutes)) => Work { pages: thousands * 1000, seconds: minutes * 60 })
  run = run_to_end(works)
  expect run.groups(:conflict).all(group => group.sum(job => works[job].pages) > 10_000)

  // Finding out that the jobs thrash takes one filling of the memory, which is 50 seconds.
  expect run.seconds() <= 60 + seconds_in_a_row(works) * 3 / 2
}

test "jobs finish though every trial of two is still warming up at --max-turn" {
  // One job fetches its pages in 35 seconds, and two fill the memory in 50.
  works = jobs_of([7000, 7000, 7000, 7000], 600)
  var run = Run.new(works, policy: Policy { ..usual, max_turn: 50s })
  expect run.finishes_within(7 * seconds_in_a_row(works))
}

type Spare = Int where 10 <= it <= 40

test "if each job has time to work in a turn alone, any mix finishes" (mix: Mix, spare: Spare) {
  works = mix.map(((thousands, minutes)) => Work { pages: thousands * 1000, seconds: minutes * 10 })
  fetching = works.map(work => work.pages / 200).max() else panic("a mix has a job")
  limit = max(fetching + spare, 30)
  var run = Run.new(works, policy: Policy { ..usual, max_turn: 1s * limit })

  // Each job gets at least the spare seconds from a turn alone. As many turns again may be lost to
  // trials, besides the first few.
  turns_alone = works.sum(work => work.seconds.ceil_div(spare))
  expect run.finishes_within(limit * (2 * turns_alone + works.size + 2))
}

data Arrival { gap: Gap, thousands: Thousands, seconds: Seconds }
type Arrivals = List<Arrival> where 1 <= it.size <= 12

test "whenever jobs arrive, all finish, and only groups that don't fit are blamed" (
  arrivals: Arrivals,
) {
  works =
    arrivals.map(arrival => Work { pages: arrival.thousands * 1000, seconds: arrival.seconds })
  var run = Run.new([])
  for at, arrival in arrivals {
    run.add([works[at]])
    for _ in 0..arrival.gap * 5 {
      if not run.laptop.is_done() { run.step() }
    }
  }

  expect run.finishes_within(60 + seconds_in_a_row(works) * 2)
  expect run.groups(:conflict).all(group => group.sum(job => works[job].pages) > 10_000)
}
