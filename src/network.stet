// A network that delays, reorders, loses and repeats messages, in a way that a seed repeats.
import random
import ./policy { Positive, Tick }

pub type Percent = Int where 0 <= it <= 100
pub data Faults { loss: Percent = 0, duplicates: Percent = 0 }

pub type Network<T> {
  rng: random.Rng,
  max_delay: Positive,
  faults: Faults,
  pub readonly due: Map<Tick, List<T>>,  // the messages on their way, by the tick that they arrive
}

pub fn Network.new(seed: Int, max_delay: Positive, faults: Faults) -> Network<T> {
  Network { rng: random.new(seed), max_delay, faults, due: Map() }
}

pub fn Network.set_faults(edit self, faults: Faults) { @faults = faults }

pub fn Network.send<T: Copy>(edit self, take message: T, now: Tick) {
  if @rng.below(100) < @faults.loss { return }
  if @rng.below(100) < @faults.duplicates { @schedule(message, now) }
  @schedule(message, now)
}

fn Network.schedule(edit self, take message: T, now: Tick) {
  @due.get_or_insert(now + 1 + @rng.below(@max_delay), []).push(message)
}

// Call this once for every tick.
pub fn Network.deliver(edit self, now: Tick) -> List<T> { @due.swap_remove(now) else [] }
