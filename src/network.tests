// Sends the numbers up to 1,000 at tick 0, and returns what arrives at each of the first 6 ticks.
fn arrivals(seed: Int, faults: Faults) -> List<List<Int>> {
  var network = Network<Int>.new(seed, 3, faults)
  for number in 0..1000 { network.send(number, 0) }
  List.filled_by(6, now => network.deliver(now))
}

test "without faults, each message arrives once, within the delay" (seed: Int) {
  ticks = arrivals(seed, Faults {})
  expect ticks.map(messages => messages.is_empty()) == [true, false, false, false, true, true]
  expect ticks.flat_map(messages => messages).sorted() == List.filled_by(1000, number => number)
}

test "messages are lost and repeated at about the given rates" {
  expect arrivals(1, Faults { loss: 100 }).sum(messages => messages.size) == 0
  expect 650 < arrivals(1, Faults { loss: 30 }).sum(messages => messages.size) < 750
  expect arrivals(1, Faults { duplicates: 100 }).sum(messages => messages.size) == 2000
}

test "the seed decides what happens" {
  expect arrivals(1, Faults { loss: 30 }) == arrivals(1, Faults { loss: 30 })
  expect arrivals(1, Faults { loss: 30 }) != arrivals(2, Faults { loss: 30 })
}
