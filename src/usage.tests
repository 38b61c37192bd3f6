import ./helpers { second, usual }

// Claims about warmup and conflicts rest on `is_faulting`, whose floats they can't see into.
fn faults_count(major_faults: Int, time: Duration) -> Bool {
  Usage { time, major_faults }.is_faulting(usual)
}

test faults_count {
  0, 1s    => false
  9, 1s    => false
  10, 1s   => true
  49, 5s   => false
  50, 5s   => true
  1, 100ms => true
  1, 101ms => false
  1000, 0s => false
}

test "a group is idle below a hundredth of a processor, unless it's faulting" {
  expect second(0, 9).is_idle(usual)
  expect Usage { time: 1s, useful_cpu: 5ms, kernel_cpu: 4ms }.is_idle(usual)
  expect not Usage { time: 1s, useful_cpu: 5ms, kernel_cpu: 5ms }.is_idle(usual)
  expect not second(0, 10).is_idle(usual)
}

test "a group's work adds up, but its time doesn't" {
  expect combined([second(30, 4), second(50, 7)]) == second(80, 11)
  expect combined([]) == Usage {}
}
