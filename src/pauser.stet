// Pauses and resumes processes, and remembers which ones it owes a resume.
import system
import tasks
import unix
import ./guardian { Guardian }
import ./messages
import ./processes { ProcessId, Snapshot }

// How long a parent is given to obey its pause. It never will if someone else has resumed it.
const stop_patience = 1s
const stop_check = 1ms

pub type Pauser {
  guardian: Guardian,
  // The processes that this program has paused, and not yet resumed.
  pub readonly held: Set<ProcessId> = Set(),
  refused: Set<ProcessId> = Set(),  // those that the user has been warned about
}

pub fn Pauser.start() -> Pauser {
  claim if succeeds { result.held.is_empty() }

  Pauser { guardian: Guardian.start() }
}

pub fn Pauser.guardian_pid(self) -> Int { @guardian.pid() }

// Whether the system has said that it resumed the process, or that it's gone.
pub spec fn is_resumed_or_gone(id: ProcessId) -> Bool {
  ProcessControl.signal_exact(id.pid, id.start_time, :cont) returned :done
    or ProcessControl.signal_exact(id.pid, id.start_time, :cont) returned :failed(:missing)
}

pub spec fn was_sent(id: ProcessId, what: unix.SignalKind) -> Bool {
  ProcessControl.signal_exact(id.pid, id.start_time, what) called
}

// Whether the system refused to resume the process, though it hasn't gone.
pub spec fn is_stuck(id: ProcessId) -> Bool { was_sent(id, :cont) and not is_resumed_or_gone(id) }

pub spec fn was_paused(id: ProcessId) -> Bool {
  ProcessControl.signal_exact(id.pid, id.start_time, :stop) returned :done
}

// Every pause so far is still on the list, or else has been undone since.
pub spec fn Pauser.has_lost_no_pause(self) -> Bool {
  after ProcessControl.signal_exact(pid, start_time, what) returned :done {
    id = ProcessId { start_time, pid }
    what != :stop or @held.has(id) or is_resumed_or_gone(id)
  }
}

pub spec fn Pauser.accounts_for(self, earlier: Pauser) -> Bool {
  every id in earlier.held { @held.has(id) or is_resumed_or_gone(id) }
}

// Makes `wanted` the processes that are paused. It lists parents before their children.
//
// Call this after every look. A child that was forked just as its parent was paused is then caught
// the next time, and a signal that failed is sent again.
pub fn Pauser.pause_only(edit self, wanted: [Snapshot]) {
  // It pauses just the wanted processes that nobody has stopped already.
  claim before Pauser.pause(_, id) { is_active_among(id, wanted) }
  claim if succeeds {
    every id: ProcessId { was_sent(id, :stop) == is_active_among(id, wanted) }
  }

  // It resumes just the held ones that aren't wanted, and does that before it pauses any.
  claim before ProcessControl.signal_exact(pid, start_time, what) {
    id = ProcessId { start_time, pid }
    what != :cont or ((old @held).has(id) and not is_among(id, wanted) and not Pauser.pause called)
  }

  claim if succeeds {
    every id in old @held { is_among(id, wanted) or was_sent(id, :cont) }
  }

  // Any other signal is a SIGCHLD, for a process that this program has paused.
  claim before ProcessControl.signal_exact(pid, start_time, what) {
    id = ProcessId { start_time, pid }
    what is :stop | :cont or (what == :chld and ((old @held).has(id) or was_paused(id)))
  }

  // A process is held from when it's paused until it's resumed or gone, and at no other time.
  claim every id: ProcessId {
    @held.has(id) == (was_paused(id) or ((old @held).has(id) and not is_resumed_or_gone(id)))
  }

  // The guardian is never told to forget one that's still paused, and a new one is told of them
  // all.
  claim before Guardian.release(_, id) {
    not was_paused(id) and (not (old @held).has(id) or is_resumed_or_gone(id))
  }

  claim if succeeds {
    every id in old @held {
      not Guardian.start called or Guardian.hold(@guardian, id) returned _
    }
  }

  if @guardian.has_died() {
    @guardian = Guardian.start()
    for id in @held { @guardian.hold(id) }
  }

  // Resuming comes first, so that there's no moment when nothing may run.
  ids = Set.of(wanted.map(process => process.id))
  for id in @resume(@held.difference(ids).keys()) { @guardian.release(id) }

  var unprepared = Map.of(wanted, process => (process.id.pid, process))
  in_order = by_generation(wanted)
  for at, process in in_order {
    invariant every done in in_order[..at] { done.state != :active or was_sent(done.id, :stop) }
    invariant every id in @held { (old @held).has(id) or was_paused(id) }

    // One that's stopped already may be someone else's to resume.
    if process.state != :active { continue }
    if unprepared.swap_remove(process.parent) is some(parent) and @held.has(parent.id) {
      hide_pauses_from(parent.id)
    }

    @pause(process.id)
  }
}

// Puts every job's parents before any children, so that they can all be stopping at once.
fn by_generation(family: [Snapshot]) -> List<Snapshot> {
  claim every process: Snapshot { result.has(process) == family.has(process) }

  var depths = Map<Int, Int>()
  for process in family {
    depths[process.id.pid] = (depths.get(process.parent) else 0) + 1
  }

  family.sorted_by(process => depths[process.id.pid])
}

// Keeps a parent that has been paused from learning that its children are about to be. A shell with
// job control would go on to its next command, and `script` would stop itself for good.
fn hide_pauses_from(parent: ProcessId) {
  claim before ProcessControl.signal_exact(pid, start_time, what) {
    what == :chld and ProcessId { start_time, pid } == parent
  }

  // The kernel keeps only the first SIGCHLD that's waiting, so this one, which says nothing, takes
  // the place of the one that would say that a child has stopped.
  if wait_until_still(parent)?.reads_child_signal == true {
    _ = ProcessControl.signal_exact(parent.pid, parent.start_time, :chld)
  }
}

// A pause wakes its process, which takes one more look at its children before it stops. One that's
// waiting for the disk doesn't. Returns the process as it then is, unless it has gone.
fn wait_until_still(id: ProcessId) -> Snapshot? {
  deadline = Clock.monotonic() + stop_patience
  loop {
    process = try processes.read_one(id.pid)
    if not process.is_runnable or Clock.monotonic() >= deadline { return process }
    if tasks.sleep(stop_check) != :woke { return process }
  }
}

pub spec fn is_among(id: ProcessId, processes: [Snapshot]) -> Bool {
  any process in processes { process.id == id }
}

spec fn is_active_among(id: ProcessId, processes: [Snapshot]) -> Bool {
  any process in processes { process.id == id and process.state == :active }
}

// Afterward, `held` has only the processes that the system refused to resume.
pub fn Pauser.resume_all(edit self) {
  claim every id in old @held { was_sent(id, :cont) }

  claim every id: ProcessId {
    @held.has(id) == ((old @held).has(id) and not is_resumed_or_gone(id))
  }

  claim before Guardian.release(_, id) { is_resumed_or_gone(id) }
  claim before ProcessControl.signal_exact(pid, start_time, what) {
    what == :cont and (old @held).has(ProcessId { start_time, pid })
  }

  resumed = @resume(@held.keys())

  // If the guardian can't be told, it only resumes them a second time.
  as_cleanup(() => {
    for id in resumed { @guardian.release(id) }
  }) catch _ {}
}

fn Pauser.pause(edit self, id: ProcessId) {
  // A process is only paused once both this program and the guardian owe it a resume.
  claim before ProcessControl.signal_exact(_, _, what) { what == :stop }
  claim before ProcessControl.signal_exact(pid, start_time, _) {
    pid == id.pid and start_time == id.start_time and Guardian.hold(_, id) returned _
  }

  claim before ProcessControl.signal_exact(_, _, _) { not Guardian.release called }
  claim if ProcessControl.signal_exact returned :done { @held.has(id) }
  claim every other: ProcessId {
    @held.has(other) == ((old @held).has(other) or was_paused(other))
  }

  was_held = @held.has(id)
  @guardian.hold(id)
  @held.add(id)
  :failed(reason) = ProcessControl.signal_exact(id.pid, id.start_time, :stop) else return
  if not was_held {
    _ = @held.swap_remove(id)
    @guardian.release(id)
  }

  if reason != :missing { @warn("pause", id, reason) }
}

// Returns the ones that are no longer held. Children go first, so that a shell doesn't wake up to
// find its child stopped.
fn Pauser.resume(edit self, ids: [ProcessId]) -> List<ProcessId> {
  claim every id in ids { was_sent(id, :cont) }

  claim every id: ProcessId {
    @held.has(id) == ((old @held).has(id) and not is_resumed_or_gone(id))
  }

  claim every id: ProcessId { result.has(id) == is_resumed_or_gone(id) }
  claim ProcessControl.signal_exact(_, _, :stop) never called

  var resumed = List<ProcessId>()
  for id in reverse ids.sorted() {
    match ProcessControl.signal_exact(id.pid, id.start_time, :cont) {
      :done | :failed(:missing) => {
        _ = @held.swap_remove(id)
        resumed.push(id)
      }
      :failed(reason) => @warn("resume", id, reason)
    }
  }

  resumed
}

fn Pauser.warn(edit self, verb: Str, id: ProcessId, reason: system.FsError) {
  if @refused.has(id) { return }
  @refused.add(id)
  messages.warn("can't {verb} process {id.pid}: {reason}")
}
