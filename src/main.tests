// These tests run the real main on a simulated machine.
import server/scenarios { CommandResult, run_command }
import ./recount { Recount }
import ./samples { Between, each_scenario, with_budgets }

// With no new input, and every message taking one tick, the numbers can be worked out by hand.
const small = "--workers 1 --tasks 2 --history 100 --input-rate 0 --replay-rate 10 --max-lag 0 --delay 1 --report-every 1"

fn with_tool(scene: fn()) { scenarios.run(main, autostart: false, scene) }

const goldens = embed "golden/"

fn golden(name: Str) -> Text {
  (_, output) = goldens.first_where(file => file.0 == "{name}.txt") else panic("no such file")
  output.utf8_lossy()
}

// The command succeeds, and prints just what's in this file under golden/.
fn expect_golden(name: Str, arguments: Str) {
  expect run_command(arguments) == CommandResult { stdout: golden(name) }
}

test "it shows what happened, the progress toward even load, and a summary" with scenarios {
  with_tool(() => expect_golden("one_move", "{small} --ticks 24"))
}

test "with no arguments, a fourth worker joins three busy ones" with scenarios {
  with_tool(() => expect_golden("default", ""))
}

const readme: Str = embed "../README.md"

test "the README shows that run as it is" { expect readme.contains(golden("default")) }

test "a seed gives the same run on a network that loses and repeats messages" with scenarios {
  events = "join@0 crash:1@60 restart:1@130"
  options = "--tasks 6 --history 2000 --loss 20 --duplicates 20 --seed 7 --ticks 300"
  with_tool(() => expect_golden("bad_network", "{events} {options}"))
}

test "--quiet leaves out just the list of what happened" with scenarios {
  with_tool(() => {
    sections = golden("one_move").split_text("\n\n").filter(part => not part.contains("happened"))
    expect run_command("{small} --ticks 24 -q").stdout == sections.join("\n\n")
  })
}

test "a crash and a failover are told apart from a move" with scenarios {
  with_tool(() => {
    output = run_command("{small} --ticks 24 --workers 2 crash:1@2").stdout
    expect output.contains("   2  worker 1 crashes\n")
    expect output.contains("task 1 fails over from worker 1 to 0, 100 behind\n")
    expect output.contains("  23  2 -  ")
  })
}

test "it shows how a drain goes, with three more rows in the summary" with scenarios {
  (name, arguments) = each(
    ("scale_in", "drain:2@0 --delay 1 --ticks 360"),
    (
      "drain_before_joins",
      "join@0 join@0 drain:1@0 --workers 2 --tasks 6 --history 2000 --budget 1 --delay 1 --ticks 180",
    ),
    (
      "rolling_restart",
      "drain:0@0 undrain:0@150 drain:1@250 undrain:1@400 --workers 2 --tasks 4 --history 2000 --checkpoint-every 1000 --delay 1 --ticks 480",
    ),
    ("called_off", "drain:2@0 undrain:2@160 --delay 1 --ticks 240"),
    (
      "crash_during_drain",
      "drain:0@0 crash:1@50 --tasks 6 --history 4000 --budget 1 --delay 1 --ticks 360",
    ),
    (
      "bid_in_flight",
      "join@0 drain:1@27 --workers 1 --tasks 2 --history 2000 --delay 1 --ticks 60",
    ),
    ("nowhere_to_go", "drain:0@0 --workers 1 --tasks 2 --delay 1 --ticks 24"),
    (
      "last_worker_leaves",
      "join@0 crash:0@5 drain:1@6 undrain:1@60 --workers 1 --tasks 2 --history 2000 --delay 1 --ticks 120 -q",
    ),
  )

  with_tool(() => expect_golden("drains/{name}", arguments))
}

test "a draining worker's load is shown in brackets while it's working" with scenarios {
  with_tool(() => {
    output = run_command("{small} --ticks 8 drain:0@1 cut:0@2 heal:0@3 undrain:0@4").stdout
    expect output.contains("   1  worker 0 starts draining\n")
    expect output.contains("   4  worker 0 is back in service\n")
    expect rows_of(output.split_text("\n\n").list()[2])[..5]
      == ["0 2 0 0 0 even", "1 (2) 0 0 0 2", "2 - 0 2 0 2", "3 (2) 0 0 0 2", "4 2 0 0 0 even"]
  })
}

test "leavers are listed by number, straight after the tick's moves" with scenarios {
  with_tool(() => {
    output = run_command("{small} --ticks 24 join@0 join@0 drain:0@0 join@17 drain:3@17").stdout
    expect rows_of(output.split_text("\n\n").list()[1]).filter(row => row.starts_with("17 "))[2..]
      == [
        "17 task 0 moves from worker 0 to 1, 0 behind",
        "17 task 1 moves from worker 0 to 2, 0 behind",
        "17 worker 0 leaves, 17 ticks after its drain began",
        "17 worker 3 leaves, 0 ticks after its drain began",
        "17 the load is even",
      ]
  })
}

test "--help lists drain, undrain and budget events" with scenarios {
  with_tool(() => {
    expect run_command("--help").stdout.contains(each("drain or undrain", "budget:N@TICK"))
  })
}

test "it shows how a run goes when its budget changes" with scenarios {
  (name, arguments) = each(
    (
      "raised",
      "join@0 budget:3@42 --budget 1 --history 8000 --replay-rate 400 --delay 1 --ticks 120",
    ),
    (
      "opened_from_zero",
      "join@0 budget:1000@50 --budget 0 --workers 2 --tasks 6 --history 2000 --delay 1 --ticks 120",
    ),
    (
      "lowered_before_a_join",
      "join@0 budget:1@100 join@110 --workers 2 --tasks 8 --history 2000 --delay 1 --ticks 240",
    ),
    (
      "crash_while_paused",
      "budget:0@0 crash:1@20 restart:1@100 budget:2@200 --tasks 6 --history 2000 --delay 1 --ticks 240",
    ),
    (
      "drain_while_paused",
      "drain:1@0 budget:1@60 --budget 0 --workers 2 --tasks 4 --history 2000 --delay 1 --ticks 144",
    ),
    (
      "last_stands",
      "budget:9@0 budget:1@0 join@0 budget:1@30 --workers 2 --tasks 6 --history 2000 --delay 1 --ticks 96",
    ),
  )

  with_tool(() => expect_golden("budgets/{name}", arguments))
}

test "a budget event is listed, and leaves out the default join" with scenarios {
  with_tool(() => {
    output = run_command("{small} --ticks 24 budget:1000@3").stdout
    expect rows_of(output.split_text("\n\n").list()[1]) == ["3 the budget becomes 1,000"]
  })
}

test "after one crash, each of the worker's tasks resumes once" with scenarios {
  with_tool(() => {
    output = run_command("crash:1@51 restart:1@51 --seed 4 --history 100 --ticks 80").stdout
    for task in [1, 4, 7, 10] { expect output.count("task {task} resumes") == 1 }
  })
}

test "a warm-up that starts again after a crash is listed again" with scenarios {
  with_tool(() => {
    output = run_command("{small} --ticks 40 join@0 wipe:1@6 restart:1@20").stdout
    expect output.count("task 0 warms on worker 1, 100 behind") == 2
  })
}

// Worker 1 can't be told to stop, so that workers 1 and 2 both warm task 0 from tick 31 to 40.
const overlap = "--workers 2 --tasks 2 --budget 10 --delay 1 --report-every 10 join@0 drain:0@0 drain:2@0 undrain:2@25 cut:1@25 drain:1@25"

test "two warm-ups of one task aren't listed again at every tick" with scenarios {
  with_tool(() => {
    output = run_command("{overlap} --ticks 48").stdout
    expect output.contains("11  task 0 warms on worker 1,")
    expect output.contains("31  task 0 warms on worker 2,")
    expect output.count("task 0 warms") == 2

    // The third copy that's warming then is worker 2's of task 1.
    expect rows_of(output.split_text("\n\n").list()[2]).has("40 (1) - 0 3 1 4,200 2")
  })
}

const not_an_event = "EVENT must be join@TICK, budget:N@TICK (N is 0 to 10000000), or crash, wipe, restart, cut, heal, drain or undrain and then :WORKER@TICK (see --help)"

test "a wrong command line exits with 2, and says why" with scenarios {
  (arguments, message) = each(
    ("--tasks 0", "--tasks must be 1 to 10000000 (see --help)"),
    ("--loss 101", "--loss must be 0 to 100 (see --help)"),
    ("join@600", "join@600: the run has ended by then"),
    ("crash:3@1", "crash:3@1: there is no such worker by then (they are numbered from 0)"),
    ("crash:3@5 join@6", "crash:3@5: there is no such worker by then (they are numbered from 0)"),
    (
      "drain:1@5 crash:1@8 restart:1@9 drain:1@300",
      "drain:1@300: the worker is already in that state",
    ),
    ("undrain:0@1", "undrain:0@1: the worker is already in that state"),
    ("heal:0@1", "heal:0@1: the worker is already in that state"),
    ("melt:0@1", not_an_event),
    ("join@0 budget:10000001@5", not_an_event),
    ("join@0 budget:1@600", "budget:1@600: the run has ended by then"),
  )

  with_tool(() => {
    expect run_command(arguments) == CommandResult { exit_code: 2, stderr: "warm: {message}\n" }
  })
}

fn command_line(scenario: Scenario) -> Text {
  rules = scenario.policy
  words: List<Text> = [
    "--workers {scenario.script.workers} --tasks {scenario.tasks} --ticks {scenario.script.ticks}",
    "--history {scenario.history} --input-rate {scenario.input_rate} --seed={scenario.seed}",
    "--max-lag {rules.max_lag} --budget {rules.budget} --replay-rate {rules.replay_rate}",
    "--report-every {rules.report_every} --checkpoint-every {rules.checkpoint_every}",
    "--delay {rules.max_delay} --loss {scenario.faults.loss}",
    "--duplicates {scenario.faults.duplicates}",
  ]

  (words + scenario.script.events.map(event => "{event}")).join(" ")
}

// The rows below a table's heading, with single spaces and no bars.
fn rows_of(section: Str) -> List<Text> {
  section.lines()[1..].map(line => line.words().filter(word => not word.starts_with("#")).join(" "))
}

fn shown(number: Size?) -> Text { number.map(known => known.with_commas()) else "-" }

test "the printed numbers agree with a second count" (
  seed: Int,
  ticks: Between<1, 400>,
  budget: Between<0, 3>,
  max_lag: Between<0, 3>?,
) with scenarios {
  set_time_limit(120s)
  var scenario = each_scenario(seed, calm_from: ticks - 1, ticks: ticks)
  if each(false, true) { scenario = with_budgets(scenario, ticks - 1, last: 1) }
  scenario.policy.budget = budget
  scenario.policy.max_lag = max_lag else scenario.policy.max_lag

  // With no events, the command adds a join.
  if scenario.script.events.is_empty() {
    scenario.script = Script.new(scenario.script.workers, ticks, [Event { at: 0, kind: :join }])
  }

  warm = Recount.of(scenario)
  unlimited = Policy { ..scenario.policy, max_lag: 1_000_000, budget: 1_000_000 }
  others = scenario.script.events.filter(event => event.kind is not :budget(_))
  script = Script.new(scenario.script.workers, ticks, others)
  cold = Recount.of(Scenario { ..scenario, script, policy: unlimited }).summary()
  var totals = List<Text>()
  for at, (label, number) in warm.summary() {
    totals.push("{label} {shown(number)} {shown(cold[at].1)}")
  }

  var samples = List<Text>()
  for at, row in warm.progress {
    if at % ticks.ceil_div(12) == 0 or at == ticks - 1 { samples.push(row) }
  }

  with_tool(() => {
    output = run_command(command_line(scenario)).stdout
    [_, story, progress, summary] = output.split_text("\n\n") else panic("it prints four sections")
    expect rows_of(summary) == totals
    expect rows_of(progress) == samples
    counted = [" from worker ", " leaves, ", " resumes "]
    expect rows_of(story).filter(row => counted.any(words => row.contains(words))) == warm.story
  })
}

test "the tasks of workers that crash a few ticks apart are shared out evenly" with scenarios {
  arguments = "crash:3@50 crash:1@55 --workers 6 --history 8000 --delay 1 --ticks 180"
  with_tool(() => expect_golden("recoveries/crashes_apart", arguments))
}

test "a drain that starts while bids are on their way sets off no circle of moves" with scenarios {
  events = "join@0 drain:1@7 undrain:1@27"
  options = "--workers 2 --tasks 6 --history 100 --max-lag 1000 --budget 4 --report-every 6"
  with_tool(() => expect_golden("recoveries/no_circle", "{events} {options} --delay 1 --ticks 120"))
}

test "a copy gets its task just when its real lag is allowed, whatever the reports say"
    with scenarios {
  (name, arguments) = each(
    ("drain_in_step", "join@0 drain:3@500 --max-lag 30 --ticks 720"),
    (
      "return_in_step",
      "crash:0@50 restart:0@150 --workers 2 --tasks 4 --input-rate 60 --replay-rate 2000 --ticks 240",
    ),
    ("lag_too_tight", "join@0 --workers 2 --tasks 3 --history 2000 --max-lag 19 --ticks 120"),
  )

  with_tool(() => expect_golden("recoveries/{name}", "{arguments} --report-every 10 --delay 1"))
}

test "a rebuild goes to a better copy just when that helps, and undoes no move" with scenarios {
  (name, arguments) = each(
    (
      "return_with_no_budget",
      "crash:1@50 restart:1@100 --tasks 6 --max-lag 20000 --budget 0 --ticks 240",
    ),
    (
      "return_with_old_copies",
      "crash:1@390 restart:1@430 --tasks 6 --history 10000 --input-rate 50 --checkpoint-every 1000 --budget 0 --ticks 720",
    ),
    (
      "planned_move_stands",
      "join@0 --workers 1 --tasks 2 --history 8000 --max-lag 20000 --ticks 72",
    ),
    (
      "only_the_failover_is_taken_over",
      "crash:0@20 join@60 restart:0@100 --workers 2 --tasks 3 --max-lag 50000 --ticks 240",
    ),
    (
      "owner_gives_way",
      "crash:1@5 restart:1@17 --workers 2 --tasks 12 --history 20 --input-rate 1 --replay-rate 10 --max-lag 0 --budget 0 --report-every 1 --ticks 60",
    ),
  )

  with_tool(() => expect_golden("recoveries/{name}", "{arguments} --delay 1"))
}

test "a worker that comes back warms from its copies, unless its disk was lost" with scenarios {
  (name, events) = each(
    ("return_after_a_cut", "cut:1@20 heal:1@100"),
    ("return_after_a_wipe", "wipe:1@20 restart:1@100"),
  )

  options = "--workers 2 --tasks 4 --history 2000 --delay 1 --ticks 180"
  with_tool(() => expect_golden("recoveries/{name}", "{events} {options}"))
}
