// Reads the process table from /proc (see proc_pid_stat(5)).
import io
import json { Json }
import unix

// Linux reports processor time in hundredths of a second, whatever its own timer's rate is.
const tick = 10ms

// SIGCHLD, in a mask of signals.
const child_bit = 1 << 16

// A pid may be reused, but not with the same start time. Ids sort from oldest to youngest.
pub data ProcessId { start_time: Int, pid: Int }

ProcessId is Ordered
pub ProcessId is Json

pub type State = active | stopped | exited

pub data Counters { user_cpu: Duration = 0s, kernel_cpu: Duration = 0s, major_faults: Int = 0 }

pub fn Counters.plus(self, other: Counters) -> Counters {
  Counters {
    user_cpu: @user_cpu + other.user_cpu,
    kernel_cpu: @kernel_cpu + other.kernel_cpu,
    major_faults: @major_faults + other.major_faults,
  }
}

// How far each counter is above the other's, if it is.
pub fn Counters.beyond(self, other: Counters) -> Counters {
  Counters {
    user_cpu: max(@user_cpu - other.user_cpu, 0s),
    kernel_cpu: max(@kernel_cpu - other.kernel_cpu, 0s),
    major_faults: max(@major_faults - other.major_faults, 0),
  }
}

pub data Snapshot {
  id: ProcessId,
  name: Text = "",
  state: State = :active,
  is_runnable: Bool = false,             // It has a processor, or is only waiting for one.
  has_first_thread_ended: Bool = false,  // If so, only the others show whether it's stopped.
  parent: Int = 1,
  group: Int = 1,
  session: Int = 1,
  has_terminal: Bool = false,
  is_in_foreground: Bool = false,  // Its group is its terminal's foreground process group.
  // It blocks SIGCHLD and has no handler for it, as one does that takes it from a signalfd.
  reads_child_signal: Bool = false,
  mapped_bytes: Int = 0,  // The system never changes this to take pages away.
  resident_pages: Int = 0,
  own: Counters = Counters {},
  reaped: Counters = Counters {},  // the totals of the children that it has waited for
}

pub fn Snapshot.leads_session(self) -> Bool { @session == @id.pid }

// The processes by pid.
pub type Table = Map<Int, Snapshot>

pub spec fn is_keyed_by_pid(table: Table) -> Bool {
  every pid, process in table { process.id.pid == pid }
}

pub fn read_table() -> Table {
  claim if succeeds { is_keyed_by_pid(result) }

  var table = Map<Int, Snapshot>()

  // The second pass finds the child of a process that forked and exited during the first.
  for _ in 0..2 {
    for name in io.list_names("/proc") {
      pid = name.to_int() else continue
      if not table.has(pid) and read_snapshot(name) is some(snapshot) and snapshot.id.pid == pid {
        table[pid] = snapshot
      }
    }
  }

  table
}

// Returns none if the process has gone.
pub fn read_one(pid: Int) -> Snapshot? { read_snapshot("{pid}") }

// How a process ended, as waitpid would say. Returns none unless it's a zombie that shows this.
pub fn wait_status(id: ProcessId) -> Int? {
  line = try unless_gone(() => io.read("/proc/{id.pid}/stat"))
  zombie = try parse_stat(line)
  if zombie.id != id or zombie.state != :exited { return none }
  status = try Fields { words: (try line.cut_last(')').1).words().list() }.number(52)

  // Linux gives a 0 in its place if the process has gained other rights, as under sudo.
  if status != 0 or rights_of(id.pid) == rights_of(Process.pid()) { status } else { none }
}

fn rights_of(pid: Int) -> List<Text>? {
  status = (try unless_gone(() => io.read("/proc/{pid}/status"))).utf8_lossy()
  rights = status.lines().filter(line => line.cut(':').0 is "Uid" | "Gid" | "CapPrm")
  rights.map(line => copy line)
}

fn read_snapshot(name: Str) -> Snapshot? {
  var snapshot = try read_stat("/proc/{name}/stat")
  if snapshot.has_first_thread_ended and snapshot.state == :active and has_stopped_thread(name) {
    snapshot.state = :stopped
  }

  snapshot
}

fn has_stopped_thread(name: Str) -> Bool {
  threads = unless_gone(() => io.list_names("/proc/{name}/task")) else return false
  for thread in threads {
    if read_stat("/proc/{name}/task/{thread}/stat")?.state == :stopped { return true }
  }

  false
}

fn read_stat(path: Path) -> Snapshot? {
  line = try unless_gone(() => io.read(path))
  parse_stat(line) else fail io.error(path, :invalid)
}

// Returns none if the process has just gone, or is hidden from this user.
fn unless_gone<T>(read_it: fn() -> T fails io.Error) -> T? {
  FileInfo.forget_causes()
  read_it() catch e {
    if e.reason is :missing | :denied { return none }
    if FileInfo.take_cause(e.reason)?.name() == "ESRCH" { return none }  // It went mid-read.
    fail e
  }
}

fn parse_stat(line: [u8]) -> Snapshot? {
  // The name is in parentheses, and can hold any bytes, including more of those.
  (head, some(tail)) = line.cut_last(')') else return none
  (pid, some(name)) = head.cut('(') else return none
  fields = Fields { words: tail.words().list() }
  letter = (try fields.words.first())[0]
  group = try fields.number(5)  // Any group outside this pid namespace shows as 0.
  Snapshot {
    id: ProcessId { start_time: try fields.number(22), pid: try pid.trim().to_int() },
    name: name.utf8_lossy(),
    state: state_of(letter, threads: try fields.number(20)),
    is_runnable: letter == 'R',
    has_first_thread_ended: letter is 'Z' | 'X',
    parent: try fields.number(4),
    group,
    session: try fields.number(6),
    has_terminal: (try fields.number(7)) != 0,
    is_in_foreground: (try fields.number(8)) == group and group > 0,
    reads_child_signal: (try fields.has_bit(32, child_bit))
      and not (try fields.has_bit(34, child_bit)),
    mapped_bytes: try fields.number(23),
    resident_pages: try fields.count(24),
    own: try fields.counters(user: 14, kernel: 15, faults: 12),
    reaped: try fields.counters(user: 16, kernel: 17, faults: 13),
  }
}

// A process whose first thread has ended shows as a zombie, though its other threads run on.
table state_of(letter: u8, threads: Int) -> State {
  'T'        | _     => :stopped
  'Z' or 'X' | 0..=1 => :exited
  _          | _     => :active
}

// The fields after the name. They're numbered as in the manual, where the first of them is 3.
type Fields { words: List<[u8]> }

fn Fields.number(self, field: Int) -> Int? { (try @words.get(field - 3)).to_int() }
fn Fields.count(self, field: Int) -> Size? { Size.of(try @number(field)) }
fn Fields.has_bit(self, field: Int, bit: Int) -> Bool? { ((try @number(field)) & bit) != 0 }

fn Fields.counters(self, user: Int, kernel: Int, faults: Int) -> Counters? {
  Counters {
    user_cpu: tick * (try @number(user)),
    kernel_cpu: tick * (try @number(kernel)),
    major_faults: try @count(faults),
  }
}
