// Pauses and resumes processes, and remembers which ones it owes a resume.
import system
import unix
import ./guardian { Guardian }
import ./messages
import ./processes { ProcessId, Snapshot }

pub type Pauser {
  guardian: Guardian,
  // The processes that this program has paused, and not yet resumed.
  pub readonly held: Set<ProcessId> = Set(),
  refused: Set<ProcessId> = Set(),  // those that the user has been warned about
}

pub fn Pauser.start() -> Pauser { Pauser { guardian: Guardian.start() } }

// Makes `wanted` the processes that are paused. It lists parents before their children.
//
// Call this after every look. A child that was forked just as its parent was paused is then caught
// the next time, and a signal that failed is sent again.
pub fn Pauser.pause_only(edit self, wanted: [Snapshot]) {
  if @guardian.has_died() {
    @guardian = Guardian.start()
    for id in @held { @guardian.hold(id) }
  }

  // Resuming comes first, so that there's no moment when nothing may run.
  ids = Set.of(wanted.map(process => process.id))
  for id in @resume(@held.difference(ids).keys()) { @guardian.release(id) }

  // One that's stopped already may be someone else's to resume.
  for process in wanted {
    if process.state == :active { @pause(process.id) }
  }
}

// Afterward, `held` has only the processes that the system refused to resume.
pub fn Pauser.resume_all(edit self) {
  claim every id in old @held {
    ProcessControl.signal_exact(id.pid, id.start_time, :cont) called
  }

  resumed = @resume(@held.keys())

  // If the guardian can't be told, it only resumes them a second time.
  as_cleanup(() => {
    for id in resumed { @guardian.release(id) }
  }) catch _ {}
}

fn Pauser.pause(edit self, id: ProcessId) {
  // A process is only paused once both this program and the guardian owe it a resume.
  claim before ProcessControl.signal_exact(pid, start_time, _) {
    pid == id.pid and start_time == id.start_time and Guardian.hold(_, id) returned _
  }

  claim if ProcessControl.signal_exact returned :done { @held.has(id) }

  was_held = @held.has(id)
  @guardian.hold(id)
  @held.add(id)
  :failed(reason) = ProcessControl.signal_exact(id.pid, id.start_time, :stop) else return
  if not was_held {
    _ = @held.swap_remove(id)
    @guardian.release(id)
  }

  if reason != :missing { @warn("pause", id, reason) }
}

// Returns the ones that are no longer held. Children go first, so that a shell doesn't wake up to
// find its child stopped.
fn Pauser.resume(edit self, ids: [ProcessId]) -> List<ProcessId> {
  claim every id in ids {
    ProcessControl.signal_exact(id.pid, id.start_time, :cont) called
  }

  var resumed = List<ProcessId>()
  for id in reverse ids.sorted() {
    match ProcessControl.signal_exact(id.pid, id.start_time, :cont) {
      :done | :failed(:missing) => {
        _ = @held.swap_remove(id)
        resumed.push(id)
      }
      :failed(reason) => @warn("resume", id, reason)
    }
  }

  resumed
}

fn Pauser.warn(edit self, verb: Str, id: ProcessId, reason: system.FsError) {
  if @refused.has(id) { return }
  @refused.add(id)
  messages.warn("can't {verb} process {id.pid}: {reason}")
}
