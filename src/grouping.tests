import ./helpers { usual }

fn singles(count: Size) -> Grouping {
  var grouping = Grouping.new(count)
  grouping.break_up(List.filled_by(count, job => job))
  grouping
}

test "groups are paired around known conflicts" {
  var grouping = singles(5), knowledge = Knowledge.new(usual)
  knowledge.note_conflict([0, 1])
  grouping.plan_trials([0, 1, 2, 3, 4], knowledge)
  expect grouping.planned == [0, 1, 0, 1, 4]
  expect grouping.is_on_trial([0, 2]) and not grouping.is_on_trial([4])
}

test "a merge that's kept can grow, and one that's undone falls back to its halves" {
  var grouping = singles(3)
  grouping.plan_trials([0, 1, 2], Knowledge.new(usual))
  grouping.keep_trial([0, 1])
  grouping.plan_trials([0, 1, 2], Knowledge.new(usual))
  expect grouping.planned == [0, 0, 0]

  grouping.undo_trial([0, 1, 2])
  expect grouping.planned == [0, 0, 2]
}

test "a conflict with a finished job keeps nobody apart" {
  var grouping = singles(3), knowledge = Knowledge.new(usual)
  knowledge.note_conflict([0, 1, 2])
  grouping.plan_trials([0, 1, 2], knowledge)
  grouping.keep_trial([0, 1])
  grouping.plan_trials([1, 2], knowledge)
  expect grouping.planned[1] == grouping.planned[2]
}
