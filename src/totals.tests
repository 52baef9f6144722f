type Step = process(u8) | rebuild(batch: u8)

fn plain_totals(task: TaskId, count: Size) -> [Int; key_count] {
  var by_key = [0; key_count]
  for offset in 0..count {
    input = input_at(task, offset)
    by_key[input.key] += input.amount
  }

  by_key
}

test "totals count each input once, however often they are rebuilt" (task: u8, steps: List<Step>) {
  var log = Changes.empty(task, 0), totals = Totals.new(task)
  for step in steps {
    match step {
      :process(count) => {
        changes = totals.process(totals.position + count)
        log.append(changes)
        totals.replay(changes, changes.end())
      }
      :rebuild(batch) => {
        totals = Totals.new(task)
        while totals.position < log.end() {
          end = min(totals.position + batch + 1, log.end())
          totals.replay(log.between(totals.position, end), end)
        }
      }
    }

    expect totals.position == log.end()
    expect totals.by_key == plain_totals(task, log.end())
  }
}
