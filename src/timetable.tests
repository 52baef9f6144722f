test "a limit holds from its tick until the next, and the last at one tick stands" {
  var timetable = Timetable.new(2)
  timetable.set_from(1, 0)
  timetable.set_from(3, 9)
  timetable.set_from(3, 1)
  expect List.filled_by(5, tick => timetable.limit_at(tick)) == [2, 0, 0, 1, 1]
  expect timetable.changes.size == 2
}
