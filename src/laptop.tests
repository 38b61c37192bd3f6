// A model of a laptop with little memory and a slow disk. Each job touches its pages at random, and
// waits for the disk whenever one is missing. Paused jobs lose their pages first.
import ./helpers { process }
import ./peak { Peak }
import ./processes { Snapshot, State }
import ./scheduler { Reading }
import ./usage { Usage }

const memory_pages = 10_000
const disk_pages_per_second = 200
const touches_per_cpu_second = 50_000

pub data Work {
  pages: Int,
  seconds: Int,  // the processor time that it needs
}

const unborn = process(2)

data Task {
  work: Work,
  resident: Int = 0,
  done: Duration = 0s,
  was_running: Bool = true,
  last_seen: Snapshot = unborn,
  peak: Peak = Peak.new(unborn),
}

pub type Laptop { tasks: List<Task>, processors: Int }

pub fn Laptop.new(works: [Work], processors: Int = 2) -> Laptop {
  Laptop { tasks: works.map(work => Task { work }), processors }
}

pub fn Laptop.add(edit self, work: Work) { @tasks.push(Task { work }) }
pub fn Laptop.is_done(self) -> Bool { @tasks.all(task => task.is_done()) }

pub fn Laptop.resize(edit self, job: Int, pages: Int) {
  @tasks[job].work.pages = pages
  @tasks[job].resident = min(@tasks[job].resident, pages)
}

fn Task.is_done(self) -> Bool { @done >= 1s * @work.seconds }
fn Task.missing(self) -> Int { @work.pages - @resident }

// Returns how many pages it has loaded since the last look.
fn Task.look(edit self, is_running: Bool, faults: Int) -> Int {
  state: State = if is_running { :active } else { :stopped }
  all_faults = @last_seen.own.major_faults + faults
  now = Snapshot { ..process(2, faults: all_faults, state: state), resident_pages: @resident }
  before = replace(edit @last_seen, now)
  @peak.follow(before, now)
  @peak.loaded_pages - @peak.lost_pages
}

// Runs these jobs for a second, and returns a reading for every job.
pub fn Laptop.run(edit self, allowed: [Size]) -> List<Reading> {
  running = allowed.filter(job => not @tasks[job].is_done())
  disk_share = disk_pages_per_second / max(running.count(job => @tasks[job].missing() > 0), 1)
  cpu_share = min(1s, 1s * @processors / max(running.size, 1))
  var usages = List.filled(@tasks.size, Usage { time: 1s })
  for job in running {
    edit task = @tasks[job]
    wanted = touches_per_cpu_second * task.missing() / task.work.pages
    faults = min(wanted, disk_share)
    useful_cpu = if wanted > faults { min(cpu_share, 1s * faults / wanted) } else { cpu_share }
    task.resident = min(task.resident + faults, task.work.pages)
    task.done += useful_cpu
    if task.is_done() { task.resident = 0 }
    usages[job] = Usage { time: 1s, useful_cpu, major_faults: faults }
  }

  @evict(running)
  var readings = List<Reading>()
  for job, edit task in @tasks {
    usages[job].kept_pages = task.look(running.has(job), usages[job].major_faults)
    readings.push(Reading {
      usage: usages[job],
      resident_pages: task.resident,
      has_resumed: running.has(job) and not task.was_running,
      has_finished: task.is_done(),
    })

    task.was_running = running.has(job)
  }

  readings
}

fn Laptop.evict(edit self, running: [Size]) {
  var excess = @tasks.sum(task => task.resident) - memory_pages
  for job, edit task in @tasks {
    if excess > 0 and not running.has(job) {
      taken = min(excess, task.resident)
      task.resident -= taken
      excess -= taken
    }
  }

  if excess <= 0 { return }

  // Rounding up spares a tiny job, whose few pages are in constant use.
  for edit task in @tasks {
    task.resident = (task.resident * memory_pages).ceil_div(memory_pages + excess)
  }
}
