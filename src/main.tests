// These tests run the real main on a simulated machine.
import server/scenarios { CommandResult, run_command }

// With no new input, and every message taking one tick, the numbers can be worked out by hand.
const small = "--workers 1 --tasks 2 --history 100 --input-rate 0 --replay-rate 10 --max-lag 0 --delay 1 --report-every 1"

fn with_tool(scene: fn()) { scenarios.run(main, autostart: false, scene) }

const one_move: [u8] = embed "golden/one_move.txt"

test "it shows what happened, the progress toward even load, and a summary" with scenarios {
  with_tool(() => {
    expect run_command("{small} --ticks 24") == CommandResult { stdout: one_move.utf8_lossy() }
  })
}

test "--quiet leaves out just the list of what happened" with scenarios {
  with_tool(() => {
    sections =
      one_move.utf8_lossy().split_text("\n\n").filter(part => not part.contains("happened"))
    expect run_command("{small} --ticks 24 -q").stdout == sections.join("\n\n")
  })
}

test "a crash and a failover are told apart from a move" with scenarios {
  with_tool(() => {
    output = run_command("{small} --ticks 24 --workers 2 crash:1@2").stdout
    expect output.contains("   2  worker 1 crashes\n")
    expect output.contains("task 1 fails over from worker 1 to 0, 100 behind\n")
    expect output.contains("  23  2 -  ")
  })
}

test "a wrong command line exits with 2, and says why" with scenarios {
  (arguments, message) = each(
    ("--tasks 0", "--tasks must be 1 to 10000000 (see --help)"),
    ("--loss 101", "--loss must be 0 to 100 (see --help)"),
    ("join@600", "join@600: the run has ended by then"),
    ("crash:3@1", "crash:3@1: there is no such worker by then (they are numbered from 0)"),
    ("heal:0@1", "heal:0@1: the worker is already in that state"),
    (
      "melt:0@1",
      "EVENT must be join@TICK, or crash, wipe, restart, cut or heal and then :WORKER@TICK (see --help)",
    ),
  )

  with_tool(() => {
    expect run_command(arguments) == CommandResult { exit_code: 2, stderr: "warm: {message}\n" }
  })
}
