// These tests run the real main on a simulated machine.
import server/scenarios { CommandResult, check_all_or_nothing, read_file_bytes, run_command }

const wing = """
  axis speed 10 15 20! 25 30
  axis flap 0 10 20

  table lift over speed flap within 0.02
    0.20 0.41 0.60
    0.25 0.45 0.65
    0.30 0.50 0.70
    0.33 0.55 0.75
    0.40 0.60 0.80

  """

// Runs a test's commands on a machine that has wing.txt, and the same tables in wing.aero.
fn with_tool(scene: fn()) {
  packed = binary.encode(text_form.parse(wing) catch e { panic("{e}") })
  files: List<(Str, [u8])> = [("wing.txt", wing.bytes), ("wing.aero", packed[..])]
  scenarios.run(main, autostart: false, files: files, scene)
}

fn refusal(exit_code: u8, message: Str) -> CommandResult {
  CommandResult { exit_code, stderr: "thinner: {message}\n" }
}

test "unpack prints what was packed" with scenarios {
  with_tool(() => {
    expect run_command("pack wing.txt out") == CommandResult { stdout: "Wrote 152 bytes.\n" }
    expect read_file_bytes("out")?.size == 152
    expect run_command("unpack out") == CommandResult { stdout: wing }
  })
}

test "each kind of failure has its exit code, and writes nothing" with scenarios {
  with_tool(() => {
    scenarios.write_file("bad.txt", "axis v 2 1")
    expect run_command("pack bad.txt out")
      == refusal(1, "bad.txt: line 1: 1 isn't above the value before it")
    expect run_command("unpack wing.txt")
      == refusal(1, "wing.txt: at byte 0: this isn't a binary table file")
    expect run_command("unpack x") == refusal(1, "x: no such file or folder")
    expect run_command("pack wing.txt ./wing.txt")
      == refusal(2, "the output would overwrite the input")
    expect run_command("pack wing.txt").exit_code == 2
    expect run_command("pack wing.txt x/out") == refusal(3, "x/out: no such file or folder")
    expect read_file_bytes("out") is none and read_file_bytes("wing.txt") == wing.bytes
  })
}

test "whatever fails, pack writes all of its file or none" with scenarios {
  with_tool(() => check_all_or_nothing("pack wing.txt out"))
}
