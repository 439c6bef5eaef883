fn supper() -> Schedule { Schedule { times: [10, 60, 100, 300], hosts: [4] } }

test "each plan begins on its own minute" {
  plans = [9, 10, 59, 60, 99, 100, 299, 300].map(minute => supper().plan_at(minute))
  expect plans == [:out, :stay_in, :stay_in, :visit(4), :visit(4), :stay_in, :stay_in, :sleep]
}

test "a time stops short of its neighbors, and stays within the evening" {
  var schedule = supper()
  schedule.move_time(0, -20)
  schedule.move_time(1, 200)
  schedule.move_time(2, 120)
  schedule.move_time(3, 999)
  expect schedule.times == [0, 95, 120, 359]
}

test "a visit keeps its length when it's moved" {
  (wanted, from) = each((80, 80), (0, 15), (350, 255))
  var schedule = supper()
  schedule.move_visit(0, wanted)
  expect schedule.times == [10, from, from + 40, 300]
}

test "a new visit goes in the middle of the longest stay at home" {
  var schedule = supper()
  schedule.add_visit(7)
  expect schedule == Schedule { times: [10, 60, 100, 177, 222, 300], hosts: [4, 7] }
  schedule.remove_visit(0)
  expect schedule.visits() == [Visit { host: 7, from: 177, until: 222 }]
}

test "a short evening has room for one short visit, and no more" {
  var schedule = Schedule { times: [0, 15] }
  schedule.add_visit(2)
  schedule.add_visit(3)
  expect schedule == Schedule { times: [0, 5, 10, 15], hosts: [2] }
}
