// Tells loading from thrashing, all the way from the process table to the verdict.
import ./bench { Bench }
import ./helpers { table_of }
import ./jobs { Job }
import ./processes { Snapshot }
import ./scheduler { Verdict }

const disk_pages_per_second = 100

// What a process does for a second. The last four are over before the next look.
type Act = loads | computes | waits | allocates | frees | loads_the_rest | ends

// A shell that runs one process after another, and starts its acts again after the last.
type Shell { own: Snapshot, child: Snapshot, acts: List<Act>, done: Int = 0 }

// A child of that session's shell.
fn new_process(pid: Int, start_time: Int, session: Int) -> Snapshot {
  child = helpers.process(pid, parent: session, session: session, start_time: start_time)
  Snapshot { ..child, resident_pages: 500 }
}

fn Shell.new(session: Int, acts: [Act]) -> Shell {
  Shell {
    own: Snapshot { ..new_process(session, 0, session), parent: 1 },
    child: new_process(session + 1, 0, session),
    acts: (copy acts) + [:ends, :waits],
  }
}

fn Shell.run_a_second(edit self) {
  loop {
    act = @acts[@done % @acts.size]
    @done += 1
    match act {
      :loads => return fetch(edit @child, growth: disk_pages_per_second)
      :computes => return compute(edit @child)
      :waits => return
      :allocates => allocate(edit @child, 12_800)
      :frees => allocate(edit @child, 500 - @child.resident_pages)
      :loads_the_rest => fetch(edit @child, growth: disk_pages_per_second)
      :ends => {
        @own.reaped = @own.reaped.plus(@child.own)
        @child = new_process(@child.id.pid, @done, @own.session)
      }
    }
  }
}

fn fetch(edit process: Snapshot, growth: Int) {
  process.own.major_faults += disk_pages_per_second
  process.resident_pages += growth
}

fn allocate(edit process: Snapshot, pages: Int) {
  process.mapped_bytes += 4096 * pages
  process.resident_pages += pages
}

fn compute(edit process: Snapshot) { process.own.user_cpu += 1s }

type Machine { shells: List<Shell>, jobs: List<Job>, bench: Bench }

fn Machine.new(scripts: [List<Act>]) -> Machine {
  shells = List.filled_by(scripts.size, job => Shell.new(100 * (job + 1), scripts[job]))
  Machine {
    jobs: shells.map(shell => Job.of_session(shell.own.session)),
    shells,
    bench: Bench.new(scripts.size),
  }
}

// There may be other processes in the shells' sessions.
fn Machine.run_a_second(edit self, others: [Snapshot] = []) -> List<Verdict> {
  for job in @bench.running() { @shells[job].run_a_second() }
  all = @shells.flat_map(shell => [shell.own, shell.child]) + others
  readings = jobs.refresh(edit @jobs, table_of(all), 1s)
  @bench.look(readings).map(found => found.verdict)
}

type Times = Int where 1 <= it <= 12
type Script = List<(Act, Times)> where it.size <= 5
type Scripts = List<Script> where 2 <= it.size <= 3

fn acts_of(script: Script) -> List<Act> {
  script.flat_map(((act, times)) => match act {
    :frees => [:computes, :frees]  // It first has the use of that memory.
    :loads_the_rest => List.filled(times, Act.loads) + [:loads_the_rest, :ends]
    else => List.filled(times, act)
  })
}

test "jobs that never lose a page are never paused, and are judged in good time" (
  scripts: Scripts,
) {
  var machine = Machine.new(scripts.map(script => acts_of(script))), last_judged = 0
  for now in 0..150 {
    for verdict in machine.run_a_second() {
      expect verdict == :runs_well
      last_judged = now
    }
  }

  // The first loads are warmup, but the later ones mustn't put off every judgment.
  expect last_judged >= 75
}

// How a rival's memory rises and falls beside the other, in seconds. It may work as it falls, or
// else keep allocating and freeing a buffer.
data Cycle { rises: Times, falls: Times, habit: Habit }
type Habit = only_fetches | works_as_it_falls | uses_a_buffer

fn Cycle.play(self, edit rival: Snapshot, now: Int) {
  if @habit == :uses_a_buffer {
    allocate(edit rival, if now % 2 == 0 { 1000 } else { -1000 })
  }

  if now % (@rises + @falls) < @rises { return fetch(edit rival, growth: 10 * @falls) }
  rival.resident_pages -= 10 * @rises
  if @habit == :works_as_it_falls {
    rival.own.user_cpu += 100ms
  } else {
    fetch(edit rival, growth: 0)
  }
}

// Each rival's shell also keeps starting small processes, and a third job does whatever it likes.
test "pages that are lost and fetched again are thrashing, whatever else comes and goes" (
  cycle: Cycle,
  third: Script,
) {
  var machine = Machine.new([[], [], acts_of(third)]), verdicts = List<Verdict>()
  var rivals = [new_process(102, 0, 100), new_process(202, 0, 200)]
  for now in 0..999 {
    running = machine.bench.running().filter(job => job < 2)
    for job in running {
      if running.size == 2 { cycle.play(edit rivals[job], now) } else { compute(edit rivals[job]) }
    }

    verdicts.append(machine.run_a_second(rivals))
    if verdicts.has(:conflict) { return }
  }

  panic("the thrashing wasn't noticed")
}

test "a load isn't blamed after memory is freed, or for its faults since the last look" {
  script: Script = each(
    [(:loads, 1)],
    [(:allocates, 1), (:frees, 1), (:loads, 1)],
    [(:waits, 4), (:loads_the_rest, 1)],
  )

  var machine = Machine.new([[], acts_of(script)])
  for _ in 0..60 {
    expect machine.run_a_second().all(verdict => verdict == :runs_well)
  }
}

test "a slow refill after a resume in the middle of a turn is a load" {
  var machine = Machine.new([[], []])
  var process = Snapshot { ..new_process(102, 0, 100), resident_pages: 4500 }
  for now in 0..60 {
    process.state = if now == 15 { :stopped } else { :active }
    if now == 15 {
      process.resident_pages = 500
    } else if process.resident_pages < 4500 {
      fetch(edit process, growth: disk_pages_per_second)
    } else {
      compute(edit process)
    }

    expect machine.run_a_second([process]).all(verdict => verdict == :runs_well)
  }
}

test "a rival isn't taken to be loading in the window in which it loses what it had loaded" {
  // The first starts two seconds later, so it's still on its first climb as the window begins.
  var machine = Machine.new([[], []]), verdicts = List<Verdict>()
  var rivals = [new_process(102, 0, 100), new_process(202, 0, 200)]
  for now in 0..25 {
    for job in machine.bench.running() {
      age = if job == 0 { now - 2 } else { now }
      if machine.bench.running() == [job] {
        compute(edit rivals[job])
      } else if age >= 0 {
        fetch(edit rivals[job], growth: if age == 10 { -900 } else { 100 })
      }
    }

    verdicts.append(machine.run_a_second(rivals))
  }

  expect verdicts == [:suspected, :conflict]
}
