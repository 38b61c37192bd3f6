import system { FakeDisk }
import unix { FakeProcess }
import ./helpers { process, stat_line }

const own_pid = 500

with Process, ProcessControl = FakeProcess { own_pid }
with Fs, Disk, FileInfo, FileControl = FakeDisk.new()

// What's learned of an added command's shell, which has this state, user and wait status.
fn outcome_of_shell(state: Str, start_time: Int, user: Int, status: Int) -> Outcome {
  Fs.files["/proc/7/stat"] =
    stat_line(process(7, start_time: start_time), state, wait_status: status)
  Fs.files["/proc/7/status"] = concat(["Name:\tsh\nUid:\t{user}\n"])
  Fs.files["/proc/{own_pid}/status"] = concat(["Name:\tturns\nUid:\t1000\n"])
  outcome_of(:added_command(ProcessId { start_time: 70, pid: 7 }))
}

test outcome_of_shell {
  "Z", 70, 1000, 0     => :done
  "Z", 70, 1000, 0x700 => :exited(7)
  "Z", 70, 1000, 0x8b  => :killed(11)  // It dumped core.
  "Z", 70, 0, 0        => :ended
  "Z", 71, 1000, 0     => :ended
  "S", 70, 1000, 0     => :ended
}
