// warm [OPTION]... [EVENT]...
import cli
import io
import system
import ./cluster { Scenario }
import ./events { Event, Script }
import ./network { Faults, Percent }
import ./observer
import ./policy { Count, Policy, Positive }
import ./report

const usual = Policy {}

// Simulates stream workers that warm a copy of a task before they move it.
data Options {
  // join@TICK, budget:N@TICK, or crash, wipe, restart, cut, heal, drain or undrain and then
  // :WORKER@TICK (default: join@0)
  events: List<Event>,
  workers: Positive = 3,  // workers at the start, numbered from 0
  tasks: Positive = 12,  // tasks to share among them
  ticks: Positive = 600,  // how long to run
  history: Count = 20_000,  // records in each task's change log at the start
  input_rate: Count = 10,  // new inputs for each task in a tick
  replay_rate: Positive = usual.replay_rate,  // records that a worker can replay in a tick
  max_lag: Count = usual.max_lag,  // records that a copy may be behind when a healthy task moves
  budget: Count = usual.budget,  // warm-up copies at once, until a budget event
  report_every: Positive = usual.report_every,  // ticks between lag reports, and between orders
  checkpoint_every: Positive = usual.checkpoint_every,  // ticks between saves to a worker's disk
  delay: Positive = usual.max_delay,  // most ticks that a message takes
  loss: Percent = 0,  // percent of messages that are lost
  duplicates: Percent = 0,  // percent of messages that arrive twice
  seed: Int = 1,  // chooses what the network does
  quiet: Bool,  // leave out the list of what happened
}

Options is cli.Cli { events as "EVENT", quiet as "-q --quiet" }

fn Options.scenario(self) -> Scenario {
  given: List<Event> = if @events.is_empty() { [Event { at: 0, kind: :join }] } else { @events }
  Scenario {
    script: Script.new(@workers, @ticks, given),
    tasks: @tasks,
    history: @history,
    input_rate: @input_rate,
    policy: Policy {
      max_lag: @max_lag,
      budget: @budget,
      replay_rate: @replay_rate,
      report_every: @report_every,
      checkpoint_every: @checkpoint_every,
      max_delay: @delay,
    },
    faults: Faults { loss: @loss, duplicates: @duplicates },
    seed: @seed,
  }
}

fn main() -> u8 {
  options = cli.read<Options>("warm") catch e { return cli.report(e) }
  scenario = options.scenario() catch e {
    return io.report(2, "warm: {system.unquoted_line("{e.event}: {e.reason.message}")}")
  }

  outcome = observer.run(scenario)
  cold = observer.run(scenario.without_warming())
  var sections: List<Text> = [report.heading(scenario)]
  if not options.quiet { sections.push(report.story(outcome)) }
  sections.push(report.progress(outcome.samples))
  sections.push(report.summary(outcome, cold, scenario.script.has_drain()))

  io.with_stdout(add => add(sections.join("\n"))) catch e {
    return io.report(3, "warm: the output is incomplete: {e}")
  }

  0
}
