import ./verdicts { Run }

fn exit(code: Int) -> Run { Run { ending: :exited(code) } }

test "jobs start in order as there's room, and their results keep that order" {
  var schedule = Schedule(3, 2)
  expect schedule.start_next() == 0 and schedule.start_next() == 1 and schedule.start_next() is none
  schedule.accept(1, exit(11))
  expect schedule.start_next() == 2 and schedule.results() is none
  schedule.accept(2, exit(12))
  schedule.accept(0, exit(10))
  expect schedule.start_next() is none and schedule.results() == [exit(10), exit(11), exit(12)]
}

test "the jobs that are thrown out run again, and the finished ones don't" {
  var schedule = Schedule(4, 3)
  for _ in 0..3 { _ = schedule.start_next() }
  schedule.accept(1, exit(0))
  expect schedule.throw_out_running() == [0, 2]
  expect schedule.start_next() == 0 and schedule.start_next() == 2 and schedule.start_next() == 3
}

test "when all are thrown out, the finished ones run again too" {
  var schedule = Schedule(3, 2)
  for _ in 0..2 { _ = schedule.start_next() }
  schedule.accept(0, exit(0))
  expect schedule.throw_out_all() == [0, 1]
  expect schedule.start_next() == 0 and schedule.start_next() == 1
}
