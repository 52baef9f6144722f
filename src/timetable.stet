// How many warm-up copies there may be at each tick of a run.
import ./policy { Tick }

pub data LimitChange { at: Tick, limit: Size }

pub type Timetable { first: Size, pub readonly changes: List<LimitChange> = [] }
  claim every j in 0..@changes.size {
    every i in 0..j { @changes[i].at < @changes[j].at }
  }

pub fn Timetable.new(limit: Size) -> Timetable {
  claim every tick: Tick { result.limit_at(tick) == limit }

  Timetable { first: limit }
}

// Sets the limit from this tick on, in place of whatever was set for those ticks before.
pub fn Timetable.set_from(edit self, at: Tick, limit: Size) {
  claim every tick: Tick {
    @limit_at(tick) == if tick >= at { limit } else { (old self).limit_at(tick) }
  }

  @changes.truncate(@changes.partition_point(change => change.at < at))
  @changes.push(LimitChange { at, limit })
}

// How many of the changes have happened by this tick.
pub fn Timetable.changes_by(self, tick: Tick) -> Size {
  claim result <= @changes.size
  claim every i, change in @changes { (i < result) == (change.at <= tick) }

  @changes.partition_point(change => change.at <= tick)
}

pub fn Timetable.limit_at(self, tick: Tick) -> Size {
  count = @changes_by(tick)
  if count == 0 { @first } else { @changes[count - 1].limit }
}
