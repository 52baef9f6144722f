// The input of each task: an endless sequence of amounts to add to keys. An input depends only on
// its task and its offset, so it can be read again after a crash, as from a durable queue.

pub const key_count = 8

pub type TaskId = Size
pub type Key = Int where 0 <= it < key_count
pub type Amount = Int where 1 <= it <= 100
pub data Input { key: Key, amount: Amount }

pub fn input_at(task: TaskId, offset: Size) -> Input {
  bits = scramble(scramble(u64(task)) +% u64(offset))
  Input { key: Int(bits >> 32) % key_count, amount: Int(bits & 0xffff_ffff) % 100 + 1 }
}

// This is SplitMix64's mixing function.
fn scramble(seed: u64) -> u64 {
  var bits = seed +% 0x9e37_79b9_7f4a_7c15
  bits = (bits ^ (bits >> 30)) *% 0xbf58_476d_1ce4_e5b9
  bits = (bits ^ (bits >> 27)) *% 0x94d0_49bb_1331_11eb
  bits ^ (bits >> 31)
}

// A key's total after processing each of the task's first `count` inputs exactly once.
pub spec fn total_after(task: TaskId, key: Int, count: Size) -> Int {
  if count == 0 { return 0 }
  last = input_at(task, count - 1)
  total_after(task, key, count - 1) + if last.key == key { last.amount } else { 0 }
}

test "a task's inputs use every key, and differ from another task's" {
  for key in 0..key_count {
    expect List.filled_by(100, at => input_at(0, at).key).has(key)
  }

  expect List.filled_by(9, at => input_at(0, at)) != List.filled_by(9, at => input_at(1, at))
}
