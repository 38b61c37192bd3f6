import ./policy { Policy }
import ./usage { Usage }

pub const usual = Policy { warmup: 5s, window: 5s, min_turn: 30s, max_turn: 15m, fault_rate: 10 }

// One second of a job's life.
pub fn second(cpu_percent: Int, major_faults: Int) -> Usage {
  Usage { time: 1s, useful_cpu: 10ms * cpu_percent, major_faults }
}
