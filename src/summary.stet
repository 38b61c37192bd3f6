// Keeps each job's totals, and words them for the user.
import unicode
import ./rota { JobId }
import ./scheduler { Reading }
import ./usage { Usage }
import ./wording { clock_time }

pub type Outcome =
  | running
  | done
  | ended  // Only a process's parent is told how it ended.
  | exited(Int)
  | killed(Int)
  | hidden  // It became another user's, on a system that doesn't show their processes.

pub fn Outcome.is_failure(self) -> Bool { self is :exited(_) | :killed(_) | :hidden }

data Account {
  title: Text,
  pid: Int,
  is_added_command: Bool,
  outcome: Outcome = :running,
  ran: Usage = Usage {},
  paused: Duration = 0s,
}

pub type Summary { accounts: List<Account> = [] }

pub fn Summary.new() -> Summary { Summary {} }

pub fn Summary.add_job(edit self, title: Str, pid: Int, is_added_command: Bool) {
  @accounts.push(Account { title, pid, is_added_command })
}

pub fn Summary.record(edit self, readings: [Reading], allowed: [JobId]) {
  for job, edit account in @accounts {
    if account.outcome != :running { continue }
    used = readings[job].usage
    if allowed.has(job) {
      account.ran = account.ran.then(used)
    } else {
      // A process that hasn't stopped yet, or can't be stopped, still does some work.
      account.ran = account.ran.then(Usage { ..used, time: 0s })
      account.paused += used.time
    }
  }
}

pub fn Summary.is_running(self, job: JobId) -> Bool { @accounts[job].outcome == :running }

pub fn Summary.record_outcome(edit self, job: JobId, outcome: Outcome) {
  @accounts[job].outcome = outcome
}

// An added command's failure is its caller's.
pub fn Summary.has_failure(self) -> Bool {
  @accounts.any(account => not account.is_added_command and account.outcome.is_failure())
}

pub fn Summary.report(self, paused: [JobId]) -> Text {
  var rows: List<List<Text>> = [
    ["job", "result", "ran", "paused", "useful CPU", "major faults", "command"],
  ]
  for job, account in @accounts {
    rows.push([
      "{job + 1}",
      account.result(is_paused: paused.has(job)),
      clock_time(account.ran.time),
      clock_time(account.paused),
      clock_time(account.ran.useful_cpu),
      account.ran.major_faults.with_commas(),
      account.title,
    ])
  }

  unicode.format_table(rows, [:left, :left, :right, :right, :right, :right])
}

fn Account.result(self, is_paused: Bool) -> Text {
  match @outcome {
    :running if is_paused => "paused as pid {@pid}"
    :running => "running as pid {@pid}"
    :done => "done"
    :ended => "ended"
    :exited(code) => "exit code {code}"
    :killed(signal) => "killed by signal {signal}"
    :hidden => "hidden as pid {@pid}"
  }
}
