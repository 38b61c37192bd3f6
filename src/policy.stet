// The numbers that the user can tune. The command line has their defaults.

pub data Policy {
  warmup: Duration,  // the least time after a resume in which faults count as warmup
  window: Duration,  // how long a warm group is watched before it's judged
  min_turn: Duration,
  max_turn: Duration,
  fault_rate: Int,  // the fewest major faults a second that count as faulting
} where min_turn <= max_turn
