test "groups take turns in order, and then a new rotation starts" {
  groups = [0, 1, 0]
  var rota = Rota.new(3)
  expect rota.running() == [0, 1, 2]

  rota.split_turn(groups)
  expect rota.running() == [0, 2]

  rota.next_turn(groups)
  expect rota.running() == [1] and rota.rotation == 0

  rota.next_turn(groups)
  expect rota.running() == [0, 2] and rota.rotation == 1
}

test "when the only running job finishes, the next one runs" {
  groups = [0, 1]
  var rota = Rota.new(2)
  rota.split_turn(groups)
  rota.finish(0, groups)
  expect rota.running() == [1]

  rota.finish(1, groups)
  expect rota.unfinished().is_empty()
}

type OneOfFour = Int where 0 <= it < 4
type Move = next | split | finish(OneOfFour)
data Step { move: Move, groups: [OneOfFour; 4] }

test "whatever the groups are, somebody runs and no rotation skips a job" (steps: List<Step>) {
  var rota = Rota.new(4), unfinished = Set.of([0, 1, 2, 3]), have_run = Set.of([0, 1, 2, 3])
  for step in steps {
    groups = step.groups.map(group => Int(group))
    rotation = rota.rotation
    match step.move {
      :next => rota.next_turn(groups)
      :split => rota.split_turn(groups)
      :finish(job) => {
        rota.finish(job, groups)
        unfinished.retain(other => other != job)
      }
    }

    if rota.rotation != rotation {
      expect have_run.has_all(unfinished)
      have_run = Set()
    }

    for job in rota.running() { have_run.add(job) }
    expect rota.running().is_empty() == unfinished.is_empty()
    expect rota.running().all(job => unfinished.has(job))
  }
}

test "a newcomer waits for the next rotation, unless it joins a turn or nobody else can run" {
  groups = [0, 1, 2, 3]
  var rota = Rota.new(0)
  rota.add(2)
  expect rota.running() == [0, 1]

  rota.split_turn(groups[..2])
  rota.add(2)
  rota.next_turn(groups)
  expect rota.running() == [1] and rota.is_last_turn()

  rota.join([0, 3])
  expect rota.running() == [1, 3]

  rota.next_turn(groups)
  expect rota.standings == [:running, :due, :due, :due]
}

test "an urgent job has a turn to itself, and then the rotation goes on where it left off" {
  groups = [0, 1, 1, 1]
  var rota = Rota.new(2)
  rota.split_turn(groups[..2])
  rota.add(2)
  rota.next_turn(groups, urgent: 3)
  expect rota.standings == [:served, :due, :newcomer, :running]

  rota.next_turn(groups)
  expect rota.running() == [1] and rota.is_last_turn()

  // It can also follow a job that finishes, and the last turn of a rotation.
  rota.finish(1, groups, urgent: 2)
  expect rota.running() == [2] and rota.rotation == 0

  rota.next_turn(groups)
  expect rota.standings == [:running, :finished, :due, :due] and rota.rotation == 1
}
