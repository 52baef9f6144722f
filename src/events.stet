// What happens to the workers' machines or to the budget during a run, written as in `join@50`,
// `crash:2@300` or `budget:0@400`.
import ./policy { Count, Standing, Tick, WorkerId }

pub table Action | story: Str {
  crash          | "crashes"
  wipe           | "crashes and loses its disk"
  restart        | "restarts"
  cut            | "is cut off from the network"
  heal           | "is back on the network"
  drain          | "starts draining"
  undrain        | "is back in service"
}

pub type EventKind = join | on(worker: WorkerId, action: Action) | budget(Count)
pub data Event { at: Tick, kind: EventKind }

pub Event is Shown {
  fn text(self) -> Text {
    match @kind {
      :join => "join@{@at}"
      :on(worker, action) => "{action.name}:{worker}@{@at}"
      :budget(limit) => "budget:{limit}@{@at}"
    }
  }
}

pub Event is FromText {
  misfit = "must be join@TICK, budget:N@TICK (N is 0 to 10000000), or crash, wipe, restart, cut, heal, drain or undrain and then :WORKER@TICK"

  fn read(text: Str) -> Event? {
    (what, tick) = text.cut('@')
    at = try read_size(try tick)
    if what == "join" { return Event { at, kind: :join } }

    (name, digits) = what.cut(':')
    number = try read_size(try digits)
    if name == "budget" { return Event { at, kind: :budget(try Count.of(number)) } }

    Event { at, kind: :on(number, try Action.from_name(name)) }
  }
}

fn read_size(digits: Str) -> Size? { Size.of(try digits.parse_digits(10)) }

pub data Machine { is_up: Bool = true, is_connected: Bool = true, standing: Standing = :staying }

// A worker that has left runs nothing, but for the other events its machine is up until it crashes.
pub fn Machine.is_running(self) -> Bool { @is_up and @standing is not :left }

pub fn Machine.is_working(self) -> Bool { @is_running() and @is_connected }

// Returns none if the action makes no sense, as with a restart of a machine that's up.
pub fn Machine.after(self, action: Action) -> Machine? {
  // A drain outlasts all else, and only an undrain brings back a worker that has left.
  claim if result is some(next) {
    next.standing == match action {
      :drain => :draining
      :undrain => :staying
      else => @standing
    }
  }

  match action {
    :crash => if @is_up { Machine { ..self, is_up: false } } else { none }
    :wipe => Machine { ..self, is_up: false }
    :restart => if @is_up { none } else { Machine { ..self, is_up: true } }
    :cut => if @is_connected { Machine { ..self, is_connected: false } } else { none }
    :heal => if @is_connected { none } else { Machine { ..self, is_connected: true } }
    :drain => if @standing is :staying { Machine { ..self, standing: :draining } } else { none }
    :undrain => if @standing is :staying { none } else { Machine { ..self, standing: :staying } }
  }
}

pub table Reason | message: Str {
  too_late       | "the run has ended by then"
  no_such_worker | "there is no such worker by then (they are numbered from 0)"
  no_effect      | "the worker is already in that state"
}

pub data BadEvent { event: Event, reason: Reason }

// Events in the order of their ticks, each of which makes sense when its turn comes.
pub type Script {
  pub readonly workers: Size,  // how many there are at the start
  pub readonly ticks: Size,
  pub readonly events: List<Event>,
}
  claim every j in 0..@events.size {
    every i in 0..j { @events[i].at <= @events[j].at }
  }

pub fn Script.has_drain(self) -> Bool { @events.any(event => event.kind is :on(_, :drain)) }

pub fn Script.without_budgets(self) -> Script {
  Script { ..self, events: @events.filter(event => event.kind is not :budget(_)) }
}

// Events at the same tick keep the order that they're given in.
pub fn Script.new(workers: Size, ticks: Size, events: [Event]) -> Script {
  script = Script { workers, ticks, events: events.sorted_by(event => event.at) }
  var machines = List.filled(workers, Machine {})
  for event in script.events {
    if event.at >= ticks { fail BadEvent { event, reason: :too_late } }
    match event.kind {
      :join => machines.push(Machine {})
      :on(worker, action) => {
        machine = machines.get(worker) else fail BadEvent { event, reason: :no_such_worker }
        machines[worker] = machine.after(action) else fail BadEvent { event, reason: :no_effect }
      }
      :budget(_) => {}
    }
  }

  script
}
