// Runs a scenario and measures it. Unlike the nodes, it sees everything as it happens.
import ./balance { Balance }
import ./cluster { Cluster, Handover, Scenario, Step }
import ./events { Action }
import ./inputs { TaskId, input_at, key_count }
import ./policy { Tick, WorkerId }
import ./totals { Totals }

const sample_count = 12

pub type Happening =
  | joins(WorkerId)
  | undergoes(WorkerId, Action)
  | budget_becomes(Size)
  | warms(task: TaskId, worker: WorkerId, lag: Size)
  | moves(Handover)
  | leaves(worker: WorkerId, after: Size)
  | resumes(task: TaskId, worker: WorkerId, outage: Size)
  | evens_out

// The cluster at the end of one tick.
pub data Sample {
  at: Tick,
  loads: List<Size?>,
  drained: Set<WorkerId> = Set(),
  moves_needed: Size,
  warming: Size,
  down: Size,
  replayed: Size,  // so far
}

pub data Outcome {
  story: List<(Tick, Happening)> = [],
  samples: List<Sample> = [],
  handovers: List<Handover> = [],
  downtime: Size = 0,  // ticks that tasks were down, added up over the tasks
  longest_outage: Size = 0,
  warmed: Size = 0,
  rebuilt: Size = 0,
  most_warming: Size = 0,
  even_since: Tick? = none,  // This is none if the load isn't even at the end.
  processed: Size = 0,
  waiting: Size = 0,
  totals_checked: Size = 0,
  finished_drains: List<Size> = [],  // how many ticks each took
  still_draining: Size = 0,
}

// What the observer keeps for one task.
type Watch {
  outage: Size = 0,
  counted: Size = 0,  // `sums` adds up this many inputs, straight from the source.
  sums: [Int; key_count] = [0; key_count],
}

type Observer {
  outcome: Outcome = Outcome {},
  budget: Size,
  watches: List<Watch>,
  // For each worker, when it last warmed each task. Stopping or a move ends a warm-up.
  warmed_at: List<Map<TaskId, Tick>>,
  draining_since: Map<WorkerId, Tick> = Map(),
}

pub fn run(scenario: Scenario) -> Outcome {
  var world = Cluster.new(scenario)
  var observer = Observer {
    budget: scenario.policy.budget,
    watches: List.filled(scenario.tasks, Watch {}),
    warmed_at: List.filled(scenario.script.workers, Map<TaskId, Tick>()),
  }

  for _ in 0..scenario.script.ticks {
    step = world.step()
    observer.note_step(step)
    warming = observer.watch_warming(world, step.at)
    down = observer.watch_tasks(world, step.at)
    observer.watch_load(world, step.at, warming, down)
  }

  for task, each in world.partitions {
    observer.outcome.processed += each.changes.end() - scenario.history
    observer.outcome.waiting += each.arrived - each.changes.end()
    if world.running_copy(task) is some(held) { observer.check_totals(held.totals) }
  }

  observer.outcome.still_draining = observer.draining_since.size
  observer.outcome
}

fn Observer.tell(edit self, at: Tick, take happening: Happening) {
  @outcome.story.push((at, happening))
}

fn Observer.note_step(edit self, step: Step) {
  for event in step.events {
    match event.kind {
      :join => {
        @tell(step.at, :joins(@warmed_at.size))
        @warmed_at.push(Map())
      }
      :on(worker, action) => {
        @tell(step.at, :undergoes(worker, action))
        match action {
          :crash | :wipe => @warmed_at[worker].clear()
          :drain => @draining_since[worker] = step.at
          :undrain => _ = @draining_since.swap_remove(worker)
          :restart | :cut | :heal => {}
        }
      }
      :budget(limit) => {
        @tell(step.at, :budget_becomes(limit))
        @budget = limit
      }
    }
  }

  for handover in step.handovers {
    @tell(step.at, :moves(handover))
    _ = @warmed_at[handover.to].swap_remove(handover.task)
  }

  for worker in step.leavers {
    since = @draining_since.swap_remove(worker) else panic("only a draining worker leaves")
    @tell(step.at, :leaves(worker, step.at - since))
    @outcome.finished_drains.push(step.at - since)
    @warmed_at[worker].clear()
  }

  @outcome.handovers.extend(step.handovers)
  @outcome.warmed += step.warmed
  @outcome.rebuilt += step.rebuilt
}

// Returns how many copies are warming.
fn Observer.watch_warming(edit self, world: Cluster, at: Tick) -> Size {
  copies = world.warming_copies()
  if copies.size > @budget { panic("warm-up copies exceed their budget") }
  @outcome.most_warming = max(@outcome.most_warming, copies.size)

  // A warm-up that only paused briefly, or that has won and not yet heard so, isn't news.
  for (task, worker) in copies {
    if world.partitions[task].owner == worker { continue }
    last = @warmed_at[worker].get(task)
    @warmed_at[worker][task] = at
    if last is some(tick) and at - tick <= world.scenario.policy.timeout() { continue }

    position = world.workers[worker].replicas[task].totals.position
    @tell(at, :warms(task, worker, world.partitions[task].changes.end() - position))
  }

  copies.size
}

// Returns how many tasks are down.
fn Observer.watch_tasks(edit self, world: Cluster, at: Tick) -> Size {
  var down = 0
  for task in 0..@watches.size {
    outage = @watches[task].outage

    // An owner that can't get through to the log does no work, though it's ready to.
    health = world.partitions[task].status(world.scenario.policy, at).health
    if health is not :silent and world.running_copy(task) is some(held) {
      if outage == 0 { continue }
      @check_totals(held.totals)
      @tell(at, :resumes(task, held.worker, outage))
      @watches[task].outage = 0
    } else {
      down += 1
      @watches[task].outage = outage + 1
      @outcome.longest_outage = max(@outcome.longest_outage, outage + 1)
    }
  }

  @outcome.downtime += down
  down
}

fn Observer.check_totals(edit self, totals: Totals) {
  edit watch = @watches[totals.task]
  for offset in watch.counted..totals.position {
    input = input_at(totals.task, offset)
    watch.sums[input.key] += input.amount
  }

  watch.counted = totals.position
  if totals.by_key != watch.sums { panic("totals differ from processing each input once") }
  @outcome.totals_checked += 1
}

fn Observer.watch_load(edit self, world: Cluster, at: Tick, warming: Size, down: Size) {
  loads = world.loads()
  var staying = List<Size>()
  for id, load in loads {
    if load is some(count) and world.machines[id].standing is :staying { staying.push(count) }
  }

  moves_needed = Balance.of(staying, stranded: @watches.size - staying.sum()).moves_needed
  if moves_needed > 0 {
    @outcome.even_since = none
  } else if @outcome.even_since is none {
    @outcome.even_since = at
    if at > 0 { @tell(at, :evens_out) }
  }

  ticks = world.scenario.script.ticks
  if at % ticks.ceil_div(sample_count) == 0 or at == ticks - 1 {
    replayed = @outcome.warmed + @outcome.rebuilt
    drained = Set.of(world.drained().keys())
    @outcome.samples.push(Sample { at, loads, drained, moves_needed, warming, down, replayed })
  }
}
