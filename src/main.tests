// These tests run the real main on a simulated machine.
import server/scenarios { CommandResult, run_command, start_command }

fn with_tool(scene: fn()) {
  works = "work: Pears\nline: Ada, 1900; Ben, 1920.\n"
  scenarios.run(main, autostart: false, files: [("works", works)], scene)
}

test "compare exits with 0 only if every line is read the same" with scenarios {
  with_tool(() => {
    expect run_command("compare works")
      == CommandResult { stdout: "Pears\n  Both readers find the same 2 entries.\n" }

    mixed = run_command("compare -", input: "work: Figs\nline: (Roux)\nwork: Pears\nline: Ada")
    expect mixed.exit_code == 1
    expect mixed.stdout.ends_with("[Roux].\n\nPears\n  Both readers find the same 1 entry.\n")
  })
}

test "timeline exits with 1 for a contradiction or a bad line, but not for a gap" with scenarios {
  with_tool(() => {
    expect run_command("timeline -", input: "work: Figs\nline: Ada. Ben.").exit_code == 0
    expect run_command("timeline -", input: "work: Figs\nline: Ada, 1920 to 1910").exit_code == 1

    mixed = run_command("timeline -", input: "work: Figs\nline: Ada;\nwork: Pears\nline: Ben")
    expect mixed.exit_code == 1
    expect mixed.stdout.starts_with("Figs\n  UNREADABLE: a name or a place is missing\n\nPears\n")
    expect mixed.stdout.contains("1. Owner: Ben")
  })
}

test "a catalogue that can't be read prints nothing, and exits with 2" with scenarios {
  with_tool(() => {
    expect run_command("compare x")
      == CommandResult { exit_code: 2, stderr: "provenance: \"x\": no such file or folder\n" }
    expect run_command("compare -", input: "work: Figs\nline: Ada\nBen") == CommandResult {
      exit_code: 2,
      stderr: "provenance: line 3: expected work:, line: or exhibition:\n",
    }
  })
}

test "control characters aren't printed" with scenarios {
  with_tool(() => {
    result = run_command("compare -", input: "work: \x1b[2J\nline: Ada\x1b")
    expect result.exit_code == 1 and not result.stdout.has(0x1b)
  })
}

test "lost output exits with 3" with scenarios {
  with_tool(() => {
    process = start_command("compare works")
    process.close_output()
    expect process.wait_for_exit(1m) == 3
  })
}
