test "a slot can be renewed, and is free once its last permit has expired" {
  first = Slot { task: 0, worker: 1 }
  second = Slot { task: 1, worker: 1 }
  var budget = Budget.new(Timetable.new(1))
  expect budget.permit(first, 10)?.until == 10
  budget.advance(5)
  expect budget.permit(first, 10)?.until == 15
  budget.advance(14)
  expect budget.permit(second, 10) is none
  budget.advance(15)
  expect budget.permit(second, 10)?.until == 25
}

test "a lower limit's slots go to the copies that ask first, and the others' permits end there" {
  var timetable = Timetable.new(3)
  timetable.set_from(8, 2)
  timetable.set_from(12, 1)
  var budget = Budget.new(timetable)
  slots = [0, 1, 2].map(task => Slot { task, worker: 1 })
  expect slots.filter_map(slot => budget.permit(slot, 10)?.until) == [10, 10, 8]
  budget.advance(5)
  expect slots.filter_map(slot => budget.permit(slot, 10)?.until) == [15, 12, 8]
  budget.advance(10)
  expect slots.filter_map(slot => budget.permit(slot, 10)?.until) == [20, 12]
}

type Few = Int where 0 <= it <= 3
type Step = wait(Few) | ask(task: Few, worker: Few, ticks: Few)

test "unexpired permits never cover more copies than the limit" (
  first: Few,
  changes: List<(Few, Few)>,
  steps: List<Step>,
) {
  var timetable = Timetable.new(first), at = 0
  for (gap, limit) in changes {
    at += gap
    timetable.set_from(at, limit)
  }

  var budget = Budget.new(timetable), permits = List<Permit>(), now = 0
  for step in steps {
    match step {
      :wait(ticks) => {
        now += ticks
        budget.advance(now)
      }
      :ask(task, worker, ticks) => {
        if budget.permit(Slot { task, worker }, ticks) is some(permit) { permits.push(permit) }
      }
    }

    for tick in now..now + 3 {
      copies = Set.of(permits.filter(each => each.until > tick).map(each => each.slot))
      expect copies.size <= timetable.limit_at(tick)
    }
  }
}
