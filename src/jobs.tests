import ./attach
import ./helpers { process, table_of }

fn look(edit jobs: List<Job>, processes: [Snapshot]) -> Reading {
  refresh(edit jobs, table_of(processes), 1s)[0]
}

fn faults(edit jobs: List<Job>, processes: [Snapshot]) -> Int {
  look(edit jobs, processes).usage.major_faults
}

fn total_faults(edit jobs: List<Job>, processes: [Snapshot]) -> Int {
  readings = refresh(edit jobs, table_of(processes), 1s)
  readings.sum(reading => reading.usage.major_faults)
}

fn attached(roots: [Snapshot], others: [Snapshot] = []) -> List<Job> {
  of_processes(roots, table_of((copy roots) + others))
}

fn Job.pids(self) -> List<Int> { @members.map(member => member.id.pid) }

test "a job has its session and all descendants, parents first, and no strangers" {
  var jobs: List<Job> = [Job.of_session(10), Job.of_session(20)]
  _ = look(edit jobs, [
    process(13, 12, session: 12),
    process(12, 10, session: 12),
    process(11, 1, session: 10),
    process(10, 2, session: 10),
    process(20, 2, session: 20),
    process(30, 2),
    process(2, 1),
  ])

  expect jobs[0].pids() == [10, 11, 12, 13] and jobs[1].pids() == [20]
}

test "a process that leaves stays a member, but one that reuses its pid isn't" {
  var jobs: List<Job> = [Job.of_session(10)]
  _ = look(edit jobs, [process(10, 2, session: 10), process(11, 10, session: 11)])
  expect not look(edit jobs, [process(11, 1, session: 11)]).has_finished

  stranger = process(11, start_time: 500)
  expect look(edit jobs, [stranger]).has_finished
  expect jobs[0].pids() == []
}

test "a job of zombies has finished for good" {
  var jobs: List<Job> = [Job.of_session(10)]
  expect look(edit jobs, [process(10, 2, session: 10, state: :exited)]).has_finished
  expect look(edit jobs, [process(10, 3, session: 10)]).has_finished
}

test "a child's faults count once, even if its parent's totals are a look late" {
  var jobs: List<Job> = [Job.of_session(10)]
  expect faults(edit jobs, [process(10, 2, 10, faults: 1), process(11, 10, faults: 900)]) == 901
  if each(false, true) {
    expect faults(edit jobs, [process(10, 2, 10, faults: 1)]) == 0
  }

  expect faults(edit jobs, [process(10, 2, 10, faults: 1, reaped: 905)]) == 5
  expect faults(edit jobs, [process(10, 2, 10, faults: 3, reaped: 945)]) == 42
}

test "an orphan that vanishes doesn't hide later faults" {
  var jobs: List<Job> = [Job.of_session(10)]
  expect faults(edit jobs, [process(10, 2, 10), process(11, 1, 10, faults: 900)]) == 900
  expect faults(edit jobs, [process(10, 2, 10, faults: 7)]) == 7
  expect faults(edit jobs, [process(10, 2, 10, faults: 7)]) == 0
  expect faults(edit jobs, [process(10, 2, 10, faults: 7, reaped: 30)]) == 30
}

test "a resume is noticed once, whoever caused it" {
  var jobs: List<Job> = [Job.of_session(10)]
  running = process(10, 2, session: 10)
  expect not look(edit jobs, [Snapshot { ..running, state: :stopped }]).has_resumed
  expect look(edit jobs, [running]).has_resumed
  expect not look(edit jobs, [running]).has_resumed
}

test "a job is disturbed unless this program made every one of its resumes" {
  running = [process(10, 2, session: 10), process(11, 10, session: 10)]
  var jobs: List<Job> = [Job.of_session(10)]
  _ = look(edit jobs, running.map(found => Snapshot { ..found, state: :stopped }))

  own = each(0..=2)
  released = Set.of(running[..own].map(found => found.id))
  reading = refresh(edit jobs, table_of(running), 1s, released)[0]
  expect reading.has_resumed and reading.was_disturbed == (own < 2)
}

test "a job inside another keeps its own descendants, and what came before isn't counted" {
  running = [
    process(10, 2, faults: 900),
    process(11, 10),
    process(12, 11),
    process(13, 10, faults: 7),
  ]
  var jobs = of_processes(running[..2], table_of(running))
  expect faults(edit jobs, running) == 0
  expect jobs[0].pids() == [10, 13] and jobs[1].pids() == [11, 12]
}

test "a job isn't credited with the work of a job inside it, when it reaps that" {
  running = [process(10, 2), process(11, 10, faults: 900)]
  var jobs = of_processes(running, table_of(running))
  expect faults(edit jobs, [process(10, 2, reaped: 900)]) == 0
}

type Faults = Int where 0 <= it <= 1000
type Ending = reaped_at_once | zombie_at_first | with_its_parent
data Link { is_root: Bool, earlier: Faults, later: Faults, ending: Ending }
type Chain = List<Link> where 1 <= it.size <= 5

// Each process is the child of the one before, and they end from the youngest up.
test "however jobs are nested, each fault since the start counts once" (chain: Chain) {
  var running =
    List.filled_by(chain.size, at => process(10 + at, 9 + at, faults: chain[at].earlier))
  roots = running.filter(found => found.id.pid == 10 or chain[found.id.pid - 10].is_root)
  var jobs = of_processes(roots, table_of(running))
  for at, link in chain { running[at].own.major_faults += link.later }

  var counted = total_faults(edit jobs, running)
  for at in reverse 1..chain.size {
    if chain[at].ending == :zombie_at_first {
      running[at].state = :exited
      for _ in 0..2 { counted += total_faults(edit jobs, running) }
    }

    child = running.remove(at)
    running[at - 1].reaped = child.own.plus(child.reaped)
    if chain[at].ending != :with_its_parent { counted += total_faults(edit jobs, running) }
  }

  expect counted + total_faults(edit jobs, running) == chain.sum(link => link.later)
}

type Earlier = Int where 0 <= it <= 3
data Birth { parent: Earlier, leads_session: Bool, is_orphan: Bool, is_root: Bool }
type Births = List<Birth> where 1 <= it.size <= 8

// Each process is forked by one of the few before it, or else by a stranger.
fn family(births: Births) -> List<Snapshot> {
  var born: List<Snapshot> = []
  for at, birth in births {
    parent = born.get(at - 1 - birth.parent) else process(2, 1)
    session = if birth.leads_session { 10 + at } else { parent.session }
    born.push(process(10 + at, if birth.is_orphan { 1 } else { parent.id.pid }, session))
  }

  born
}

// The nearest root at or above the process, or else the root that leads a session on the way up.
fn root_over(found: Snapshot, table: Table, roots: [Snapshot]) -> Int? {
  if roots.has(found) { return found.id.pid }
  if table.get(found.parent) is some(parent) { return root_over(parent, table, roots) }
  roots.first_where(root => root.id.pid == found.session)?.id.pid
}

test "a --pid job has its descendants and any session that it leads, but for the jobs inside it" (
  births: Births,
  born_later: Earlier,
) {
  everyone = family(births)
  at_first = everyone.first_items(max(everyone.size - born_later, 1))
  roots = at_first.filter(found => births[found.id.pid - 10].is_root)
  var jobs = of_processes(roots, table_of(at_first))
  table = table_of(everyone)
  for _ in 0..2 {
    _ = refresh(edit jobs, table, 1s)
    for at, root in roots {
      wanted = everyone.filter(found => root_over(found, table, roots) == root.id.pid)
      expect jobs[at].pids() == wanted.map(found => found.id.pid)
    }
  }
}

test "no --pid is accepted whose job would have this program in it, and any other is" (
  births: Births,
  from_last: Earlier,
) {
  everyone = family(births)
  table = table_of(everyone)
  own = everyone[max(everyone.size - 1 - from_last, 0)].id.pid
  for root in everyone {
    accepted = attach.find_roots([root.id.pid], table, own) catch _ { [] }
    expect accepted.is_empty() == of_processes([root], table)[0].pids().has(own)
  }
}

test "a session's orphan is in its job, even if another job adopts it" {
  running = [process(10, 2), process(11, 10, session: 11)]
  var jobs = attached(running)
  _ = look(edit jobs, running + [process(12, 10, session: 11)])
  expect jobs[0].pids() == [10] and jobs[1].pids() == [11, 12]
}

test "a session outlives its leader" {
  var jobs = attached([process(10, 2, session: 10)])
  for pid in [11, 12] {
    expect not look(edit jobs, [process(pid, 1, session: 10)]).has_finished
    expect jobs[0].pids() == [pid]
  }
}

test "a stranger's session isn't taken for a --pid job's that had the same number" {
  daemon = process(11, 10, session: 11)
  var jobs = attached([process(10, 2, session: 10)], [daemon])
  stranger = if each(false, true) {
    process(10, session: 10, start_time: 500)
  } else {
    _ = look(edit jobs, [daemon])
    process(12, 1, session: 10)
  }

  _ = look(edit jobs, [daemon, stranger])
  expect jobs[0].pids() == [11]
}

test "a job isn't credited with the work of an orphaned job in its session, when that ends" {
  leader = process(10, 2, session: 10)
  orphan = process(11, 1, session: 10, faults: 900)
  var jobs = attached([leader, orphan])
  for _ in 0..3 {
    expect faults(edit jobs, [leader, Snapshot { ..orphan, state: :exited }]) == 0
  }
}

test "adding a job counts nothing that came before, and nothing of the others twice" {
  var jobs = attached([process(10, 2)], [process(11, 10, faults: 900)])
  running = [process(10, 2), process(20, 2, faults: 50), process(21, 20, faults: 60)]
  expect total_faults(edit jobs, running) == 0  // The parent's totals are a look late.

  jobs = with_processes(jobs, [running[1]], table_of(running))
  expect total_faults(edit jobs, [process(10, 2, reaped: 905), running[1], running[2]]) == 5
}
