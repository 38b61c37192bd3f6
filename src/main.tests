// The command line. The scripts in test/ try the rest of main on real processes.
import server/scenarios { run_command }

fn refusal(arguments: Str) -> Text {
  var message = ""
  scenarios.run(main, autostart: false, () => {
    result = run_command(arguments)
    expect result.exit_code == 2 and result.stdout == ""
    message = result.stderr
  })

  message
}

test "a wrong command line starts nothing" with scenarios {
  expect refusal("").contains("name at least one job")
  expect refusal("--window 0s true").contains("at least 100ms")
  expect refusal("--fault-rate 0 true").contains("--fault-rate")
  expect refusal("--min-turn 1h true").contains("--min-turn is above --max-turn")
  expect refusal("--warmup 15m true").contains("--max-turn has to be longer")
}

test "--status takes nothing but its path" with scenarios {
  extra = each("true", "--quiet", "--pid 7", "--window 5s", "--listen other")
  expect refusal("--status door {extra}").contains("--status takes only a path")
}

test "--add takes jobs, --next and --quiet, and nothing else" with scenarios {
  extra = each("--window 5s", "--min-turn 1s", "--fault-rate 10", "--listen other")
  expect refusal("--add door --pid 7 {extra}").contains("--add takes only")
  expect refusal("--add door --quiet").contains("name at least one job")
  expect refusal("--add door --next").contains("name at least one job")
}

test "--next needs --add" with scenarios {
  rest = each("", "true", "--pid 7", "--listen door", "--listen door true", "--status door")
  expect refusal("--next {rest}").contains("--next can only be given with --add")
}
