// Puts times, rates and groups into words. Jobs are numbered from 1 for the user.
import ./rota { JobId }
import ./usage { Usage }

pub fn clock_time(time: Duration) -> Text {
  seconds = time.seconds()
  if time < 1m { return "{seconds}.{time.ms() % 1000 / 100}s" }
  if time < 1h { return "{seconds / 60}m{(seconds % 60).zero_pad(2)}s" }
  "{seconds / 3600}h{(seconds / 60 % 60).zero_pad(2)}m"
}

test clock_time {
  0s      => "0.0s"
  59999ms => "59.9s"
  61s     => "1m01s"
  1501m   => "25h01m"
}

pub fn job_list(jobs: [JobId]) -> Text {
  var numbers = jobs.map(job => "{job + 1}")
  last = numbers.pop() else panic("a group has a job")
  if numbers.is_empty() { "job {last}" } else { "jobs {numbers.join(", ")} and {last}" }
}

test job_list {
  [1]       => "job 2"
  [0, 2]    => "jobs 1 and 3"
  [0, 1, 2] => "jobs 1, 2 and 3"
}

pub fn pace(used: Usage) -> Text { "{(used.pace() * 100.0).to_fixed(0)}%" }
pub fn fault_rate(used: Usage) -> Text { used.fault_rate().to_fixed(0) }
