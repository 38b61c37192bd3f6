import system { FakeDisk }
import ./helpers { process, stat_line }

const lame = Snapshot {
  id: ProcessId { start_time: 8493, pid: 42 },
  name: "lame",
  parent: 40,
  group: 41,
  session: 39,
  mapped_bytes: 3133440,
  resident_pages: 413,
  own: Counters { user_cpu: 1400ms, kernel_cpu: 150ms, major_faults: 12 },
  reaped: Counters { user_cpu: 1600ms, kernel_cpu: 170ms, major_faults: 13 },
}

test "each field is read from its place" { expect parse_stat(stat_line(lame)) == lame }

test "no name can pass for other fields" (generated: Text) {
  for name in [generated, "", "a) T 1 (b", "two\nlines"] {
    snapshot = parse_stat(stat_line(Snapshot { ..lame, name })) else panic("it should parse")
    expect snapshot.name == name and snapshot.state == :active and snapshot.parent == 40
  }
}

fn parsed_state(letter: Str, threads: Int) -> State? {
  parse_stat(stat_line(lame, letter, threads))?.state
}

test parsed_state {
  "R", 1 => :active
  "D", 1 => :active
  "t", 1 => :active  // A tracer stops it at every step, which isn't a pause.
  "T", 4 => :stopped
  "Z", 1 => :exited
  "Z", 2 => :active
  "X", 0 => :exited
}

test "a line that's cut short is refused" {
  line = stat_line(lame)
  expect parse_stat(line[..each(0..73)]) is none
}

test "the table skips what isn't a process, and fails on a line that it can't read"
    with Fs, Disk, FileInfo, FileControl = FakeDisk.new() {
  Fs.files["/proc/42/stat"] = stat_line(lame)
  Fs.files["/proc/43/gone"] = []
  Fs.files["/proc/meminfo"] = []
  expect read_table().keys() == [42]

  Fs.files["/proc/42/stat"] = copy "42 (a)".bytes
  expect read_table() fails io.Error { reason: :invalid, .. }
}

test "a process whose first thread has ended is stopped if its other threads are"
    with Fs, Disk, FileInfo, FileControl = FakeDisk.new() {
  first = stat_line(lame, "Z", threads: 2)
  Fs.files["/proc/42/stat"] = first
  expect read_table()[42].state == :active  // Its threads went before they could be listed.

  Fs.files["/proc/42/task/42/stat"] = first
  Fs.files["/proc/42/task/43/stat"] = stat_line(process(43), "S", threads: 2)
  expect read_table()[42].state == :active

  Fs.files["/proc/42/task/43/stat"] = stat_line(process(43), "T", threads: 2)
  expect read_table()[42].state == :stopped
}

test "a line that's about another pid is skipped, and an impossible count is refused"
    with Fs, Disk, FileInfo, FileControl = FakeDisk.new() {
  Fs.files["/proc/42/stat"] = stat_line(process(0))
  expect read_table().is_empty()

  count = each(Int.min_value(), Int.max_value())
  expect parse_stat(stat_line(lame).replace(each(" 12 ", " 413 "), " {count} ")) is none
}
