// These tests run the real main on a simulated machine. They cover what the commands share, and
// each command has its own in commands/.
import server/scenarios { CommandResult, run_command, start_command }

pub fn with_tool(scene: fn()) {
  works = "work: Pears\nline: Ada, 1900; Ben, 1920.\n"
  scenarios.run(main, autostart: false, files: [("works", works)], scene)
}

// Runs a command with these works as its standard input.
pub fn expect_printed(command: Str, works: Str, printed: Str, exit_code: u8 = 0) {
  with_tool(() => {
    expect run_command(command, input: works) == CommandResult { exit_code, stdout: "{printed}\n" }
  })
}

test "a catalogue that can't be read prints nothing, and exits with 2" with scenarios {
  with_tool(() => {
    expect run_command("compare x")
      == CommandResult { exit_code: 2, stderr: "provenance: \"x\": no such file or folder\n" }
    expect run_command("compare -", input: "work: Figs\nline: Ada\nBen") == CommandResult {
      exit_code: 2,
      stderr: "provenance: line 3: expected work:, line:, made: or exhibition:\n",
    }
  })
}

test "control characters aren't printed" with scenarios {
  with_tool(() => {
    result = run_command("compare -", input: "work: \x1b[2J\nline: Ada\x1b")
    expect result.exit_code == 1 and not result.stdout.has(0x1b)
  })
}

test "lost output exits with 3" with scenarios {
  with_tool(() => {
    process = start_command(each("compare works", "audit works 1910"))
    process.close_output()
    expect process.wait_for_exit(1m) == 3
  })
}

test "timeline and compare ignore when a work was made" with scenarios {
  with_tool(() => {
    command = each("timeline -", "compare -")
    works = "work: Pears\nline: Ada, around 1900; Ben, 1950.\n"
    expect run_command(command, input: works + each("made: 1902", "made: 1960"))
      == run_command(command, input: works)
  })
}
