import ./messages
import ./policy { Policy }
import ./processes { Counters, ProcessId, Snapshot, Table }
import ./usage { Usage }

pub const usual = Policy { warmup: 5s, window: 5s, min_turn: 30s, max_turn: 15m, fault_rate: 10 }

// Times for the tests to draw. A Gap is in seconds.
pub type Gap = Int where 1 <= it <= 14
pub type Seconds = Int where 1 <= it <= 40
pub type Minutes = Int where 1 <= it <= 10

// One second of a job's life.
pub fn second(cpu_percent: Int, major_faults: Int) -> Usage {
  Usage { time: 1s, useful_cpu: 10ms * cpu_percent, major_faults }
}

// `faults` are its own, and `reaped` those of the children that it has waited for.
pub fn process(
  pid: Int,
  parent: Int = 1,
  session: Int = 1,
  faults: Int = 0,
  reaped: Int = 0,
  state: processes.State = :active,
  start_time: Int? = none,
) -> Snapshot {
  Snapshot {
    id: ProcessId { start_time: start_time else pid, pid },
    state,
    parent,
    session,
    own: Counters { major_faults: faults },
    reaped: Counters { major_faults: reaped },
  }
}

pub fn table_of(all: [Snapshot]) -> Table { Map.of(all, found => (found.id.pid, found)) }

// The process's line in /proc/PID/stat. The other arguments are the raw fields from which the rest
// of a Snapshot is worked out, and the fields that nothing reads have numbers that stand out.
pub fn stat_line(
  shown: Snapshot,
  letter: Str = "S",
  threads: Int = 1,
  terminal: Int = 0,
  foreground: Int = -1,
  blocked: Int = 0,
  caught: Int = 0,
  wait_status: Int = 0,
) -> List<u8> {
  concat([
    "{shown.id.pid} ({shown.name}) {letter} {shown.parent} {shown.group} {shown.session} ",
    "{terminal} {foreground} 4194304 99 98 {shown.own.major_faults} {shown.reaped.major_faults} ",
    "{ticks(shown.own)} {ticks(shown.reaped)} 20 0 {threads} 0 {shown.id.start_time} ",
    "{shown.mapped_bytes} {shown.resident_pages} 18446744073709551615 94185738403840 0 0 0 0 0 ",
    "{blocked} 0 {caught} 0 17 1{" 0".repeat(14)} {wait_status}\n",
  ])
}

fn ticks(used: Counters) -> Text { "{used.user_cpu.ms() / 10} {used.kernel_cpu.ms() / 10}" }

// The lines for standard error so far that mention this.
pub fn warnings_about(topic: Str) -> List<Text> {
  lines = messages.Outbox.add.calls.map(call => call.args.line.text)
  lines.filter(line => line.contains(topic))
}
