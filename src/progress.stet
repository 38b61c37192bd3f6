// Tells the user on standard error what's happening, as it happens.
import printf
import ./messages
import ./rota { JobId, Rota }
import ./scheduler { Finding }
import ./wording { job_list }

pub type Progress {
  is_quiet: Bool,
  started: MonotonicTime,
  short_of_time: Set<JobId> = Set(),  // the jobs that the user has been warned about
}

pub fn Progress.new(is_quiet: Bool) -> Progress {
  Progress { is_quiet, started: Clock.monotonic() }
}

pub fn Progress.added(self, job: JobId, title: Str, pid: Int) {
  @say("{job_list([job])} is pid {pid}: {printf.replace_control_chars(title)}")
}

pub fn Progress.learned(self, finding: Finding) {
  news = match finding.verdict {
    :runs_well => "run well together"
    :suspected => "may be thrashing, so each will be measured alone"
    :conflict => "push each other out of memory"
  }

  pace = wording.pace(finding.together)
  faults = wording.fault_rate(finding.together)
  @say("{job_list(finding.jobs)} {news} ({pace} useful CPU, {faults} major faults/s)")
}

pub fn Progress.switched(self, rota: Rota) {
  running = rota.running()
  paused = rota.paused()
  if running.is_empty() { return }
  others = if paused.is_empty() { "" } else { ", with {job_list(paused)} paused" }
  @say("running {job_list(running)}{others}")
}

// This is given once for each job, even with --quiet.
pub fn Progress.warn_of_short_turn(edit self, job: JobId) {
  if @short_of_time.has(job) { return }
  @short_of_time.add(job)
  messages.warn(
    "{job_list([job])} was still fetching its memory back when its turn ended, so it gets little "
      + "work done. Try a longer --max-turn."
  )
}

fn Progress.say(self, message: Str) {
  if @is_quiet { return }
  messages.inform("[{wording.clock_time(Clock.monotonic() - @started)}] {message}")
}
