// A task's running totals, and the change log that they can be rebuilt from.
//
// Only this module can make either, and their claims hold for every value. So whatever the network
// loses, repeats or reorders, no node can ever hold totals that miss an input or count one twice.
import ./inputs { Key, TaskId, input_at, key_count, total_after }

// What one input did: it gave this key this new total.
data Record { key: Key, total: Int }

spec fn is_record_at(record: Record, task: TaskId, offset: Int) -> Bool {
  0 <= offset < 1 << 56
    and record.key == input_at(task, offset).key
    and record.total == total_after(task, record.key, offset + 1)
}

// A run of consecutive records from a task's change log. Each input makes one record, so an offset
// in the log is also an offset in the input.
pub type Changes { pub readonly task: TaskId, pub readonly start: Size, records: List<Record> }
  claim every at, record in @records { is_record_at(record, @task, @start + at) }

pub fn Changes.empty(task: TaskId, start: Size) -> Changes { Changes { task, start, records: [] } }

// The offset just after the last record.
pub fn Changes.end(self) -> Size { @start + @records.size }

pub fn Changes.between(self, start: Size, end: Size) -> Changes {
  require @start <= start <= end <= @end()
  claim result.task == @task and result.start == start and result.end() == end

  Changes { task: @task, start, records: copy @records[start - @start..end - @start] }
}

pub fn Changes.append(edit self, more: Changes) {
  require more.task == @task and more.start == @end()
  claim @task == old @task and @start == old @start and @end() == more.end()

  @records.extend(more.records)
}

// The totals of a task's first `position` inputs.
pub type Totals {
  pub readonly task: TaskId,
  pub readonly position: Size,
  pub readonly by_key: [Int; key_count],
}
  claim every key in 0..key_count { @by_key[key] == total_after(@task, key, @position) }

pub fn Totals.new(task: TaskId) -> Totals { Totals { task, position: 0, by_key: [0; key_count] } }

// Processes the inputs from here up to `end`. The totals stay as they are, since a change only
// counts once the log has accepted it.
pub fn Totals.process(self, end: Size) -> Changes {
  require @position <= end
  claim result.task == @task and result.start == @position and result.end() == end

  var by_key = @by_key, records = List<Record>()
  for offset in @position..end {
    invariant every key in 0..key_count { by_key[key] == total_after(@task, key, offset) }

    input = input_at(@task, offset)
    by_key[input.key] += input.amount
    records.push(Record { key: input.key, total: by_key[input.key] })
  }

  Changes { task: @task, start: @position, records }
}

// Applies the records from here up to `end`.
pub fn Totals.replay(edit self, changes: Changes, end: Size) {
  require changes.task == @task and changes.start <= @position <= end <= changes.end()
  claim @task == old @task and @position == end

  var by_key = @by_key
  for offset in @position..end {
    record = changes.records[offset - changes.start]
    by_key[record.key] = record.total
  }

  self = Totals { task: @task, position: end, by_key }
}
