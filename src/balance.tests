// Counts the moves from the fullest worker to the emptiest.
fn plain_moves_needed(take loads: List<Size>) -> Size {
  var moves = 0
  loop {
    loads.sort()
    if loads[loads.size - 1] - loads[0] <= 1 { return moves }
    loads[0] += 1
    loads[loads.size - 1] -= 1
    moves += 1
  }
}

test "on four workers with up to six tasks each, the right moves count as help" {
  for code in 0..7.pow(4) {
    loads: List<Size> = List.filled_by(4, worker => code / 7.pow(worker) % 7)
    balance = Balance.of(loads)
    expect balance.moves_needed == plain_moves_needed(loads)
    if loads[0] == 0 { continue }

    after = plain_moves_needed([loads[0] - 1, loads[1] + 1, loads[2], loads[3]])
    expect (balance.can_give(loads[0]) and balance.can_take(loads[1]))
      == (after < balance.moves_needed)
  }
}

test "no workers, or one, need no moves" {
  expect Balance.of([]).moves_needed == 0
  expect Balance.of([9]).moves_needed == 0
}

test "each stranded task needs a move, which may also fill a gap" {
  expect Balance.of([], stranded: 2).moves_needed == 2
  expect Balance.of([2, 0], stranded: 2).moves_needed == 2
  expect Balance.of([5, 0], stranded: 1).moves_needed == 3
}
