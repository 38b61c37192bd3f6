// Works out which processes belong to each job, and what they've done between two looks.
import ./peak { Peaks }
import ./processes { Counters, ProcessId, Snapshot, Table }
import ./rota { JobId }
import ./scheduler { Reading }
import ./usage { Usage }

pub type Job {
  // The session that the job leads, which still identifies a process that's orphaned.
  session: Int?,
  leader: ProcessId? = none,  // of that session, unless it's this program's child
  // Oldest first, so a parent comes before its children. It includes zombies, for their counters.
  pub readonly members: List<Snapshot> = [],
  pub readonly has_finished: Bool = false,
  // What has been counted of vanished members, and hasn't yet shown up in a parent's totals.
  counted_early: Counters = Counters {},
  peaks: Peaks = Peaks.new(),
}

pub fn Job.of_session(session: Int) -> Job { Job { session } }

// Returns a job for each process, with the descendants that it has now, and any session that it
// leads. What they did before now isn't counted.
pub fn of_processes(roots: [Snapshot], table: Table) -> List<Job> {
  var jobs = roots.map(root => Job.of_process(root))
  _ = refresh(edit jobs, table, 0s)
  jobs
}

fn Job.of_process(root: Snapshot) -> Job {
  leader = if root.leads_session() { some(root.id) } else { none }
  Job { session: leader?.pid, leader, members: [root] }
}

// The same, after some earlier jobs, which were last refreshed from this table. Those keep all of
// their processes but the roots.
pub fn with_processes(earlier: [Job], roots: [Snapshot], table: Table) -> List<Job> {
  claim result.size == earlier.size + roots.size
  claim if processes.is_keyed_by_pid(table) { are_apart(result) }

  var jobs = (copy earlier) + roots.map(root => Job.of_process(root))
  found = members_by_job(jobs, table)
  for at, members in found { jobs[at].members = members }
  jobs
}

pub spec fn Job.has(self, id: ProcessId) -> Bool {
  any member in @members { member.id == id }
}

// The job's oldest process that hasn't exited.
pub fn Job.eldest(self) -> ProcessId? {
  @members.first_where(member => member.state != :exited)?.id
}

pub fn Job.live_processes(self) -> List<ProcessId> {
  @members.filter(member => member.state != :exited).map(member => member.id)
}

// Brings every job up to date with the table, and returns what each did in the time that's passed.
// `released` has the processes that this program has resumed in that time.
pub fn refresh(
  edit jobs: List<Job>,
  table: Table,
  time: Duration,
  released: Set<ProcessId> = Set(),
) -> List<Reading> {
  claim jobs.size == old jobs.size and result.size == jobs.size
  claim every at, reading in result { describes(reading, (old jobs)[at], jobs[at], time, released) }

  // No stranger is taken into a job, and no process is in two.
  claim if processes.is_keyed_by_pid(table) {
    are_apart(jobs) and every at, job in jobs { (old jobs)[at].accounts_for(job.members) }
  }

  for edit job in jobs {
    if job.has_lost_its_session(table) { job.session = none }
  }

  found = members_by_job(jobs, table)
  inherited = inheritances(jobs, found)
  var readings = List<Reading>()
  for at, members in take found {
    readings.push(jobs[at].update(members, inherited[at], time, released))
  }

  readings
}

// Once a session is empty, a stranger may get its number. That can't happen to a child's, which
// is only reaped when the job has finished.
fn Job.has_lost_its_session(self, table: Table) -> Bool {
  leader = @leader else return false
  if @session is none { return false }
  if table.get(leader.pid) is some(process) { return process.id != leader }
  not table.any((_, process) => process.session == leader.pid)
}

// A process's totals pass to its nearest ancestor that's left, which may be in a job around its
// own. So may the process itself, as a zombie. Returns, for each job, what was last seen of the
// processes whose totals now come to it.
fn inheritances(jobs: [Job], found: [List<Snapshot>]) -> List<List<Snapshot>> {
  var job_of = Map<Int, JobId>(), departed = Map<Int, Snapshot>()
  for at, members in found {
    for member in members { job_of[member.id.pid] = at }
  }

  for at, job in jobs {
    for member in job.members {
      if job_of.get(member.id.pid) != at { departed[member.id.pid] = member }
    }
  }

  var inherited = List.filled(jobs.size, List<Snapshot>())
  for _, process in departed {
    var ancestor = process.parent
    for _ in 0..departed.size { ancestor = departed.get(ancestor)?.parent else break }
    heir = job_of.get(process.id.pid) else job_of.get(ancestor) else continue
    inherited[heir].push(process)
  }

  inherited
}

pub spec fn are_apart(jobs: [Job]) -> Bool {
  every first in 0..jobs.size {
    every second in 0..jobs.size {
      first == second or have_none_in_common(jobs[first].members, jobs[second].members)
    }
  }
}

spec fn have_none_in_common(these: [Snapshot], those: [Snapshot]) -> Bool {
  every one in these {
    every other in those { one.id.pid != other.id.pid }
  }
}

// Each of these was a member already, is in the job's session, or is the child of another.
spec fn Job.accounts_for(self, members: [Snapshot]) -> Bool {
  every member in members {
    @recognizes(member) or any parent in members { parent.id.pid == member.parent }
  }
}

spec fn Job.recognizes(self, process: Snapshot) -> Bool {
  not @has_finished
    and (@session == process.session or any member in @members { member.id == process.id })
}

// A reading covers the whole time, reports a member that's no longer stopped and whether this
// program resumed it, and calls the job finished only once all of its members have exited.
spec fn describes(
  reading: Reading,
  before: Job,
  after: Job,
  time: Duration,
  released: Set<ProcessId>,
) -> Bool {
  reading.usage.time == time
    and reading.has_finished == after.members.all(member => member.state == :exited)
    and reading.has_resumed == (any now in after.members { has_resumed(now, before.members) })
    and reading.was_disturbed == any now in after.members {
      has_resumed(now, before.members) and not released.has(now.id)
    }
}

spec fn has_resumed(now: Snapshot, earlier: [Snapshot]) -> Bool {
  now.state != :stopped and any was in earlier { was.id == now.id and was.state == :stopped }
}

fn members_by_job(jobs: [Job], table: Table) -> List<List<Snapshot>> {
  claim result.size == jobs.size
  claim if processes.is_keyed_by_pid(table) {
    every at, members in result {
      jobs[at].accounts_for(members) and every other in 0..result.size {
        other == at or have_none_in_common(members, result[other])
      }
    }
  }

  owner_of = owners(jobs, table)
  var members = List.filled(jobs.size, List<Snapshot>())
  for pid, job in owner_of {
    invariant if processes.is_keyed_by_pid(table) {
      every at, found in members {
        every member in found {
          owner_of.get(member.id.pid) == at and table.get(member.id.pid) == member
        }
      }
    }

    invariant every done, at in owner_of { _rest.has(done) or members[at].has(table[done]) }

    members[job].push(table[pid])
  }

  members.map(found => found.sorted_by(member => member.id))
}

spec fn are_recognized(owners: Map<Int, JobId>, jobs: [Job], table: Table) -> Bool {
  every pid, job in owners {
    job < jobs.size and table.get(pid) is some(process) and jobs[job].recognizes(process)
  }
}

spec fn are_justified(owners: Map<Int, JobId>, jobs: [Job], table: Table) -> Bool {
  every pid, job in owners {
    job < jobs.size
      and table.get(pid) is some(process)
      and (jobs[job].recognizes(process) or owners.get(process.parent) == job)
  }
}

// A process stays in the job that it was first seen in, unless it's made the root of a later one. A
// new one joins its parent's, unless it's in a job's session and its parent isn't.
fn owners(jobs: [Job], table: Table) -> Map<Int, JobId> {
  claim are_justified(result, jobs, table)

  var owners = Map<Int, JobId>(), sessions = Map<Int, JobId>(), children = Map<Int, List<Int>>()
  for at, job in jobs {
    invariant are_recognized(owners, jobs, table)
    invariant every session, owner in sessions {
      owner < jobs.size and jobs[owner].session == session and not jobs[owner].has_finished
    }

    if job.has_finished { continue }
    if job.session is some(session) { sessions[session] = at }
    for member in job.members {
      invariant are_recognized(owners, jobs, table)

      if table.get(member.id.pid)?.id == member.id { owners[member.id.pid] = at }
    }
  }

  for pid, process in table {
    invariant are_recognized(owners, jobs, table)
    invariant every parent, pids in children {
      every child in pids { table.get(child)?.parent == parent }
    }

    children.get_or_insert(process.parent, []).push(pid)
    if owners.has(pid) or table.get(process.parent)?.session == process.session { continue }
    if sessions.get(process.session) is some(job) { owners[pid] = job }
  }

  var unvisited = owners.keys()
  while unvisited.pop() is some(parent) {
    invariant are_justified(owners, jobs, table)

    for child in children.get(parent) else continue {
      invariant are_justified(owners, jobs, table)

      if owners.has(child) { continue }
      owners[child] = owners[parent]
      unvisited.push(child)
    }
  }

  owners
}

// What's `inherited` has been counted already, by this job or another.
fn Job.update(
  edit self,
  take members: List<Snapshot>,
  inherited: [Snapshot],
  time: Duration,
  released: Set<ProcessId>,
) -> Reading {
  claim describes(result, old self, self, time, released) and @members == old members

  resumed = resumed_since(@members, members)
  (before, vanished) = @last_seen(members, inherited)
  (own, reaped) = counted_since(before, members)
  unseen = @not_yet_counted(reaped, vanished)
  done = own.plus(unseen)
  kept_pages = @peaks.follow(before, members, vanished, unseen.major_faults)
  @members = members
  @has_finished = @eldest() is none
  Reading {
    usage: Usage {
      time,
      useful_cpu: done.user_cpu,
      kernel_cpu: done.kernel_cpu,
      major_faults: done.major_faults,
      kept_pages,
    },
    resident_pages: @members.sum(member => member.resident_pages),
    has_resumed: not resumed.is_empty(),
    was_disturbed: resumed.any(member => not released.has(member.id)),
    has_finished: @has_finished,
  }
}

// Returns what was last seen of each of these members, and of the processes that have vanished.
fn Job.last_seen(
  self,
  members: [Snapshot],
  inherited: [Snapshot],
) -> (List<Snapshot>, List<Snapshot>) {
  var earlier = Map.of(@members, member => (member.id, member))
  for process in inherited { earlier[process.id] = process }

  before = members.map(member => earlier.swap_remove(member.id) else Snapshot { id: member.id })
  (before, earlier.values())
}

// Returns how far the members' own counters have risen, and those of the children they've reaped.
fn counted_since(before: [Snapshot], members: [Snapshot]) -> (Counters, Counters) {
  var own = Counters {}, reaped = Counters {}
  for at, member in members {
    own = own.plus(member.own.beyond(before[at].own))
    reaped = reaped.plus(member.reaped.beyond(before[at].reaped))
  }

  (own, reaped)
}

fn resumed_since(earlier: [Snapshot], members: [Snapshot]) -> List<Snapshot> {
  claim every now: Snapshot {
    result.has(now) == (members.has(now) and has_resumed(now, earlier))
  }

  stopped = Set.of(earlier.filter(member => member.state == :stopped).map(member => member.id))
  members.filter(member => member.state != :stopped and stopped.has(member.id))
}

// A parent's totals jump by a child's whole life when it reaps it, which is how children that live
// between two looks are counted. But what was seen of the child mustn't count again. The jump may
// show one look late, since the table isn't read all at once, and for an orphan it never does.
fn Job.not_yet_counted(edit self, reaped: Counters, vanished: [Snapshot]) -> Counters {
  var counted = Counters {}
  for member in vanished { counted = counted.plus(member.own).plus(member.reaped) }

  jump = reaped.beyond(@counted_early)
  @counted_early = counted.beyond(jump)
  jump.beyond(counted)
}
