test "a backlog that overflows keeps its oldest lines, and says how many it lost" {
  var backlog = Backlog()
  for number in 0..max_waiting + 7 { backlog.add(Moment.epoch(), "line {number}") }
  expect backlog.waiting()[0] == "1970-01-01T00:00:00Z line 0\n"

  backlog.remove_written(max_waiting)
  backlog.add(Moment.epoch(), "better")
  expect backlog.waiting() == [
    "1970-01-01T00:00:00Z 7 lines were lost while the disk was failing\n",
    "1970-01-01T00:00:00Z better\n",
  ]
}
