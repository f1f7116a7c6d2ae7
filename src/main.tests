// These tests run the real main on a simulated machine. saving.tests and fit_options.tests do too,
// with the tables and helpers that come first here.
import server/scenarios { CommandResult, read_file_bytes, run_command }
import ./samples

pub const wing = """
  axis speed 10 15 20! 25 30
  axis flap 0 10 20

  table lift over speed flap within 0.02
    0.20 0.41 0.60
    0.25 0.45 0.65
    0.30 0.50 0.70
    0.33 0.55 0.75
    0.40 0.60 0.80

  """

// Typed tables, the name of their files, and how many bytes they take when they're packed.
pub data Typed { text: Text, name: Text = "in", packed_size: Int }

const glider_text: Str = embed "../example/glider.txt"
pub const glider = Typed { text: glider_text, name: "glider", packed_size: 4364 }

pub const curves = Typed {
  text: """
    axis alpha 0 2 4 6 8
    axis speed 10 20 30
    table lift over alpha within 0.10
    0.00 0.40 0.75 1.00 1.01
    table drag over speed within 0.004
    0.030 0.020 0.021

    """,
  packed_size: 136,
}

// An exact table, one that only flickers, and an axis that neither uses.
pub const lift_and_side = Typed {
  text: """
    axis alpha 0 2 4 6 8! 10 12 14 16 18
    axis height 0 50 100
    table lift over alpha within 0
    0.00 0.30 0.55 0.75 0.90 1.00 1.05 1.00 0.80 0.50
    table side over alpha within 2
    0 1 -2 2 0 1 0 -1 1 0

    """,
  packed_size: 206,
}

// Runs a test's commands on a machine that has wing.txt, and the same tables in wing.aero.
pub fn with_tool(scene: fn()) {
  packed = binary.encode(text_form.parse(wing) catch e { panic("{e}") })
  files: List<(Str, [u8])> = [("wing.txt", wing.bytes), ("wing.aero", packed[..])]
  scenarios.run(main, autostart: false, files: files, scene)
}

// Writes the text to NAME.txt, and packs that into NAME.aero.
pub fn pack_text(text: Str, name: Str = "in") -> CommandResult {
  scenarios.write_file("{name}.txt", text)
  run_command("pack {name}.txt {name}.aero")
}

// Runs a test's commands on a machine that also has these tables, in NAME.txt and NAME.aero.
pub fn with_packed(typed: Typed, scene: fn()) {
  with_tool(() => {
    expect pack_text(typed.text, typed.name)
      == CommandResult { stdout: "Wrote {typed.packed_size} bytes.\n" }
    scene()
  })
}

pub fn refusal(exit_code: u8, message: Str) -> CommandResult {
  CommandResult { exit_code, stderr: "thinner: {message}\n" }
}

// Packing and unpacking.

test "unpack prints what was packed" with scenarios {
  with_tool(() => {
    expect run_command("pack wing.txt out") == CommandResult { stdout: "Wrote 152 bytes.\n" }
    expect read_file_bytes("out")?.size == 152
    expect run_command("unpack out") == CommandResult { stdout: wing }
  })
}

test "a pasted column is packed, and unpacks as rows" with scenarios {
  pasted = "axis speed 10\n15! 20\naxis flap 0 30\n"
    + "table lift over speed flap within 0.01\n0.20\n0.61\n\n# speed 15\n0.22\n0.64\n0.23\n0.66\n"
    + "table drag over speed within 1\n5 6\n7\n"
  expected = """
    axis speed 10 15! 20
    axis flap 0 30

    table lift over speed flap within 0.01
      0.20 0.61
      0.22 0.64
      0.23 0.66

    table drag over speed within 1
      5 6 7

    """

  with_packed(Typed { text: pasted, packed_size: 131 }, () => {
    expect run_command("unpack in.aero") == CommandResult { stdout: expected }
  })
}

test "the glider is refused with two of its axes swapped" with scenarios {
  problem = "line 8: table lift needs 5 values on each line, one for each flap, but has 13"
  swapped = glider.text.replace("over speed flap alpha", "over speed alpha flap")
  with_tool(() => {
    expect pack_text(swapped) == refusal(1, "in.txt: {problem}")
    expect read_file_bytes("in.aero") is none
  })
}

// Thinning without --fit.

test "thin writes the smaller file, and reports on it" with scenarios {
  expected_report = """
    Wrote 104 bytes, down from 152.

    lift: 6 of 15 values kept, tolerance 0.02
      speed  3 of 5 kept  its own axis
      flap   2 of 3 kept  its own axis
      Worst errors:
        speed  flap  original      new     error  of tolerance
           25     0      0.33  0.35000  +0.02000          100%
           10    10      0.41  0.40000  -0.01000           50%

    """

  expected_file = """
    thinned
    axis speed 10 20! 30
    axis flap 0 20

    table lift over speed flap within 0.02
      0.20 0.60
      0.30 0.70
      0.40 0.80

    """

  with_tool(() => {
    expect run_command("thin wing.aero out") == CommandResult { stdout: expected_report }
    expect run_command("unpack out") == CommandResult { stdout: expected_file }
    expect run_command("thin wing.aero out --worst 1").stdout.ends_with("100%\n")
    expect run_command("thin wing.aero out --worst 0").stdout.ends_with("its own axis\n")
    expect run_command("thin wing.aero out --worst -1").exit_code == 2
  })
}

test "a table's new list is numbered, and comes after an unused axis" with scenarios {
  expected_report = """
    Wrote 202 bytes, down from 206.

    lift: 10 of 10 values kept, tolerance 0.00
      alpha  10 of 10 kept  its own axis
      No errors: every original value is met exactly.

    side: 3 of 10 values kept, tolerance 2
      alpha/2  3 of 10 kept  its own axis
      Worst errors:
        alpha  original    new   error  of tolerance
            4        -2  0.000  +2.000          100%
            6         2  0.000  -2.000          100%
            2         1  0.000  -1.000           50%

    """

  expected_file = """
    thinned
    axis alpha 0 2 4 6 8! 10 12 14 16 18
    axis height 0 50 100
    axis alpha/2 0 8! 18

    table lift over alpha within 0.00
      0.00 0.30 0.55 0.75 0.90 1.00 1.05 1.00 0.80 0.50

    table side over alpha/2 within 2
      0 0 0

    """

  with_packed(lift_and_side, () => {
    expect run_command("thin in.aero out.aero") == CommandResult { stdout: expected_report }
    expect run_command("unpack out.aero") == CommandResult { stdout: expected_file }
    expect run_command("thin out.aero twice.aero")
      == refusal(1, "out.aero: already thinned, so start from its original")
  })
}

test "thin lists the larger of two errors that are shown alike" with scenarios {
  with_tool(() => {
    expect pack_text("axis x 0 1 2 3000\ntable t over x within 5\n0 -1 -1 1").exit_code == 0
    printed = run_command("thin in.aero out --worst 1").stdout
    expect printed.ends_with("of tolerance\n    2        -1  0.001  +1.001           21%\n")
  })
}

test "the reported sizes are those of the files" (seed: u64) with scenarios {
  original = binary.encode(samples.random_file(seed))
  with_tool(() => {
    scenarios.write_file("in", original)
    printed = run_command("thin in out").stdout
    written = read_file_bytes("out") else panic("nothing was written")
    expect printed.starts_with("Wrote {written.size} bytes, down from {original.size}.\n")
  })
}

test "a table that flickers keeps only its ends and essential values" with scenarios {
  text = """
    axis speed 10 15 20 25
    axis flap 0 10 20! 30 40
    table side over speed flap within 1
    0 1 0 -1 0
    1 -1 1 1 -1
    -1 1 -1 -1 1
    0 -1 0 1 0

    """

  expected = """
    Wrote 104 bytes, down from 176.

    side: 6 of 20 values kept, tolerance 1
      speed  2 of 4 kept  its own axis
      flap   3 of 5 kept  its own axis
      Worst errors:
        speed  flap  original    new   error  of tolerance
           10    10         1  0.000  -1.000          100%

    """

  with_packed(Typed { text, packed_size: 176 }, () => {
    expect run_command("thin in.aero out.aero --worst 1") == CommandResult { stdout: expected }
  })
}

// Exit codes, and README.md's examples.

test "each kind of failure has its exit code, and writes nothing" with scenarios {
  with_tool(() => {
    expect pack_text("axis v 2 1")
      == refusal(1, "in.txt: line 1: 1 isn't above the value before it")
    expect read_file_bytes("in.aero") is none
    expect run_command("unpack wing.txt")
      == refusal(1, "wing.txt: at byte 0: this isn't a binary table file")
    expect run_command("unpack x") == refusal(1, "x: no such file or folder")
    expect run_command("pack wing.txt ./wing.txt")
      == refusal(2, "the output would overwrite the input")
    expect run_command("pack wing.txt").exit_code == 2
    expect run_command("pack wing.txt x/out") == refusal(3, "x/out: no such file or folder")
    expect read_file_bytes("out") is none and read_file_bytes("wing.txt") == wing.bytes
  })
}

const readme: Str = embed "../README.md"

fn indented(text: Str) -> Text {
  text.lines().map(line => if line.is_empty() { "\n" } else { "    {line}\n" }).join("")
}

test "README.md's first example runs as shown, from typed tables to a fit" with scenarios {
  expect readme.contains(indented("cat > tmp/wing.txt <<END\n{wing}END"))
  commands = ["pack tmp/wing.txt tmp/wing.aero", "thin tmp/wing.aero tmp/small.aero --fit 110"]
  with_tool(() => {
    scenarios.write_file("tmp/wing.txt", wing)
    for command in commands {
      run = run_command(command)
      expect run.exit_code == 0
      expect readme.contains(indented("$ tmp/thinner {command}\n{run.stdout}"))
    }
  })
}

test "the glider thins to the size that README.md gives" with scenarios {
  with_packed(glider, () => {
    printed = run_command("thin glider.aero small.aero --worst 2").stdout
    expect printed.starts_with("Wrote 602 bytes, down from 4364.\n")
  })
}

test "README.md's examples of fitting run as shown" with scenarios {
  start = "thin glider.aero small.aero --fit"
  with_packed(glider, () => {
    expect run_command("{start} 1024").stdout.contains("with 181 to spare, at 50% of")
    expect run_command("{start} 5000").stdout.contains(
      "with 636 to spare, at 0% of the tolerances.\n\n"
        + "lift: 520 of 520 values kept, tolerance 0.001, tightened from 0.020\n"
    )

    expect run_command("{start} 512")
      == refusal(4, "glider.aero: needs 602 bytes at 100%, but would fit at 173%")

    printed = run_command("{start} 512 --up-to 200 --hold lift --worst 0").stdout
    expect printed.contains("with 17 to spare, at 173% of")
    expect printed.ends_with("  Over the original tolerance: 189 of 520 points\n")
    expect run_command("{start} 512 --up-to 200 --hold drag")
      == refusal(4, "glider.aero: needs 518 bytes even at 10000%")
  })
}
