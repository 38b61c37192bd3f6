// Feeds a scheduler the readings that a test makes up, and keeps what it finds. Unless the readings
// say otherwise, a look comes every second.
import ./helpers { second, usual }
import ./policy { Policy }
import ./rota { JobId }
import ./scheduler { Finding, Reading, Scheduler, Verdict }

pub const calm = Reading { usage: second(100, 0) }
pub const thrashing = Reading { usage: second(1, 100) }

// A job that has been fetching its memory back for so long, and has kept every page.
pub fn refilling(seconds: Int) -> Reading { Reading { ..thrashing, resident_pages: 100 * seconds } }

// What a job's reading may depend on. `now` counts the looks, from 1.
pub data Scene { job: JobId, now: Int, running: [JobId] }

// The job is calm, unless it's one of the rivals and is running beside another.
pub fn Scene.among(self, rivals: [JobId]) -> Reading {
  crowd = @running.filter(job => rivals.has(job))
  if crowd.size > 1 and crowd.has(@job) { thrashing } else { calm }
}

pub type Bench {
  pub scheduler: Scheduler,
  pub readonly looks: Int = 0,
  pub readonly findings: List<Finding> = [],
  pub readonly short_of_time: List<JobId> = [],
}

pub fn Bench.new(job_count: Size, policy: Policy = usual) -> Bench {
  Bench { scheduler: Scheduler.new(job_count, policy) }
}

pub fn Bench.running(self) -> List<JobId> { @scheduler.rota.running() }
pub fn Bench.rotation(self) -> Int { @scheduler.rota.rotation }
pub fn Bench.verdicts(self) -> List<Verdict> { @findings.map(found => found.verdict) }

pub fn Bench.add(edit self, count: Size, is_urgent: Bool = false) {
  @scheduler.add(count, is_urgent)
}

// Does what the supervisor does at each look, and returns what was found.
pub fn Bench.look(edit self, readings: [Reading]) -> List<Finding> {
  news = @scheduler.observe(readings)
  @scheduler.place_waiting()
  @looks += 1
  @findings.extend(news.findings)
  if news.short_of_time is some(job) { @short_of_time.push(job) }
  news.findings
}

// Returns what was found in these looks.
pub fn Bench.play(edit self, looks: Int, reading_in: fn(Scene) -> Reading) -> List<Finding> {
  var findings = List<Finding>()
  for _ in 0..looks {
    running = @running()
    readings = List.filled_by(@scheduler.rota.standings.size, job => {
      reading_in(Scene { job, now: @looks + 1, running })
    })

    findings.append(@look(readings))
  }

  findings
}

// Plays to the end of the rotation, and returns the group that ran before each look.
pub fn Bench.play_rotation(edit self, reading_in: fn(Scene) -> Reading) -> List<List<JobId>> {
  rotation = @rotation()
  var groups = List<List<JobId>>()
  while @rotation() == rotation {
    groups.push(@running())
    _ = @play(1, reading_in)
  }

  groups
}

// Plays jobs that run well together, but for the rivals, which thrash beside each other.
pub fn Bench.play_rivals(edit self, looks: Int, rivals: [JobId]) -> List<Finding> {
  @play(looks, scene => scene.among(rivals))
}

// Takes one look, at which these jobs have finished.
pub fn Bench.end_jobs(edit self, jobs: [JobId]) {
  _ = @play(1, scene => Reading { ..calm, has_finished: jobs.has(scene.job) })
}
