test "a slot can be renewed, and is free once its last permit has expired" {
  first = Slot { task: 0, worker: 1 }
  second = Slot { task: 1, worker: 1 }
  var budget = Budget.new(1)
  expect budget.permit(first, 10)?.until == 10
  budget.advance(5)
  expect budget.permit(first, 10)?.until == 15
  budget.advance(14)
  expect budget.permit(second, 10) is none
  budget.advance(15)
  expect budget.permit(second, 10)?.until == 25
}

type Few = Int where 0 <= it <= 3
type Step = wait(Few) | ask(task: Few, worker: Few, ticks: Few)

test "unexpired permits never cover more copies than the limit" (limit: Few, steps: List<Step>) {
  var budget = Budget.new(limit), permits = List<Permit>(), now = 0
  for step in steps {
    match step {
      :wait(ticks) => {
        now += ticks
        budget.advance(now)
      }
      :ask(task, worker, ticks) => {
        if budget.permit(Slot { task, worker }, ticks) is some(permit) { permits.push(permit) }
      }
    }

    expect Set.of(permits.filter(each => each.until > now).map(each => each.slot)).size <= limit
  }
}
