// These tests run thin with --fit, --up-to and --hold, on a simulated machine.
import server/scenarios { CommandResult, read_file_bytes, run_command }
import ./main { Typed, curves, glider, lift_and_side, pack_text, refusal, with_packed, with_tool }

// Tightening, loosening and holding.

test "spare room tightens the tolerances" with scenarios {
  expected = """
    Wrote 128 bytes, down from 136.
    Fits in 130 bytes with 2 to spare, at 30% of the tolerances.

    lift: 4 of 5 values kept, tolerance 0.03, tightened from 0.10
      alpha  4 of 5 kept  its own axis
      Worst errors:
        alpha  original      new     error  of tolerance
            2      0.40  0.37500  -0.02500           84%

    drag: 3 of 3 values kept, tolerance 0.001, tightened from 0.004
      speed  3 of 3 kept  its own axis
      No errors: every original value is met exactly.

    """

  with_packed(curves, () => {
    expect run_command("thin in.aero out --fit 130") == CommandResult { stdout: expected }
    expect run_command("thin --up-to 900 --fit 130 in.aero out")
      == CommandResult { stdout: expected }
  })
}

test "with spare room, tables go back to sharing their axis" with scenarios {
  expected = """
    Wrote 206 bytes, down from 206.
    Fits in 1000 bytes with 794 to spare, at 0% of the tolerances.

    lift: 10 of 10 values kept, tolerance 0.00
      alpha  10 of 10 kept  shared by 2 tables

    side: 10 of 10 values kept, tolerance 1, tightened from 2
      alpha  10 of 10 kept  shared by 2 tables

    """

  with_packed(lift_and_side, () => {
    expect run_command("thin in.aero out.aero").exit_code == 0
    expect run_command("thin in.aero out.aero --fit 1000 --worst 0")
      == CommandResult { stdout: expected }
  })
}

test "a file that doesn't fit is loosened only when that's allowed" with scenarios {
  expected = """
    Wrote 112 bytes, down from 136.
    Fits in 112 bytes with 0 to spare, at 150% of the tolerances.

    lift: 3 of 5 values kept, tolerance 0.15, loosened from 0.10
      alpha  3 of 5 kept  its own axis
      Over the original tolerance: 0 of 5 points

    drag: 2 of 3 values kept, tolerance 0.006, loosened from 0.004
      speed  2 of 3 kept  its own axis
      Over the original tolerance: 1 of 3 points

    """

  with_packed(curves, () => {
    expect run_command("thin in.aero out --fit 112")
      == refusal(4, "in.aero: needs 120 bytes at 100%, but would fit at 150%")
    expect run_command("thin in.aero out --fit 112 --up-to 149")
      == refusal(4, "in.aero: needs 120 bytes at 149%, but would fit at 150%")
    expect read_file_bytes("out") is none
    expect run_command("thin in.aero out --fit 112 --up-to 150 --worst 0")
      == CommandResult { stdout: expected }
  })
}

test "a held table keeps its tolerance, and the file stores those that were used" with scenarios {
  expected_report = """
    Wrote 112 bytes, down from 136.
    Fits in 115 bytes with 3 to spare, at 250% of the tolerances.

    lift: 2 of 5 values kept, tolerance 0.25, loosened from 0.10
      alpha  2 of 5 kept  its own axis
      Over the original tolerance: 3 of 5 points
      Worst errors:
        alpha  original      new     error  of tolerance
            4      0.75  0.50500  -0.24500           98%

    drag: 3 of 3 values kept, tolerance 0.004
      speed  3 of 3 kept  its own axis
      No errors: every original value is met exactly.

    """

  expected_file = """
    thinned
    axis alpha 0 8
    axis speed 10 20 30

    table lift over alpha within 0.25
      0.00 1.01

    table drag over speed within 0.004
      0.030 0.020 0.021

    """

  with_packed(curves, () => {
    expect run_command("thin in.aero out --fit 115 --up-to 300 --hold drag --worst 1")
      == CommandResult { stdout: expected_report }
    expect run_command("unpack out") == CommandResult { stdout: expected_file }
  })
}

test "a file that can't fit leaves the old output as it was" with scenarios {
  with_packed(curves, () => {
    scenarios.write_file("out", "old")
    expect run_command("thin in.aero out --fit 111 --up-to 300 --hold drag")
      == refusal(4, "in.aero: needs 112 bytes even at 10000%")
    expect run_command("thin in.aero out --fit 0 --up-to 10000 --hold drag --hold lift")
      == refusal(4, "in.aero: needs 120 bytes even at 10000%")
    expect read_file_bytes("out") == "old".bytes
  })
}

// Sizes that rise with the level.

test "allowing more doesn't make the glider fail to fit" with scenarios {
  expected = """
    Wrote 495 bytes, down from 4364.
    Fits in 512 bytes with 17 to spare, at 173% of the tolerances.

    lift: 36 of 520 values kept, tolerance 0.034, loosened from 0.020
      speed   3 of 8 kept  shared by 2 tables
      flap    2 of 5 kept  shared by 2 tables
      alpha  6 of 13 kept  its own axis
      Over the original tolerance: 0 of 520 points

    drag: 42 of 520 values kept, tolerance 0.0069, loosened from 0.0040
      speed     3 of 8 kept  shared by 2 tables
      flap      2 of 5 kept  shared by 2 tables
      alpha/2  7 of 13 kept  its own axis
      Over the original tolerance: 189 of 520 points

    """

  with_packed(glider, () => {
    expect run_command("thin glider.aero out.aero --fit 512 --up-to {each(180, 190)} --worst 0")
      == CommandResult { stdout: expected }
  })
}

test "the glider isn't loosened when tightening would fit" with scenarios {
  tight =
    glider.text.replace("within 0.020", "within 0.006").replace("within 0.0040", "within 0.0013")
  with_tool(() => {
    expect pack_text(tight).exit_code == 0
    expect run_command("thin in.aero out").stdout.starts_with("Wrote 1339 bytes")
    printed = run_command("thin in.aero out --fit 1300 --up-to {each(100, 200)}").stdout
    expect printed.contains("tightened from 0.006") and printed.contains("tightened from 0.0013")
  })
}

// Tightening stops at one step.

// A lift curve, and a straight line that has been rounded.
fn lift_and_trim(trim_tolerance: Str) -> Typed {
  text = """
    axis alpha 0 2 4 6 8
    axis speed 10 20 30 40
    table lift over alpha within 0.10
    0.00 0.40 0.75 1.00 1.01
    table trim over speed within {trim_tolerance}
    1.0 1.3 1.7 2.0

    """

  Typed { text, packed_size: 144 }
}

test "a coarsely written table doesn't waste the spare room" with scenarios {
  expected = """
    Wrote 120 bytes, down from 144.
    Fits in 120 bytes with 0 to spare, at 30% of the tolerances.

    lift: 4 of 5 values kept, tolerance 0.03, tightened from 0.10
      alpha  4 of 5 kept  its own axis
      Worst errors:
        alpha  original      new     error  of tolerance
            2      0.40  0.37500  -0.02500           84%

    trim: 2 of 4 values kept, tolerance 0.1
      speed  2 of 4 kept  its own axis
      Worst errors:
        speed  original     new    error  of tolerance
           20       1.3  1.3334  +0.0334           34%

    """

  with_packed(lift_and_trim("0.1"), () => {
    expect run_command("thin in.aero out --fit 120 --worst 1") == CommandResult { stdout: expected }
  })
}

test "level 0 leaves each table one step, and the file stores it" with scenarios {
  expected_report = """
    Wrote 128 bytes, down from 144.
    Fits in 128 bytes with 0 to spare, at 0% of the tolerances.

    lift: 5 of 5 values kept, tolerance 0.01, tightened from 0.10
      alpha  5 of 5 kept  its own axis

    trim: 2 of 4 values kept, tolerance 0.1
      speed  2 of 4 kept  its own axis

    """

  expected_file = """
    thinned
    axis alpha 0 2 4 6 8
    axis speed 10 40

    table lift over alpha within 0.01
      0.00 0.40 0.75 1.00 1.01

    table trim over speed within 0.1
      1.0 2.0

    """

  with_packed(lift_and_trim("0.1"), () => {
    expect run_command("thin in.aero out --fit 128 --worst 0")
      == CommandResult { stdout: expected_report }
    expect run_command("unpack out") == CommandResult { stdout: expected_file }
  })
}

test "a held table isn't tightened to one step" with scenarios {
  expected = """
    Wrote 112 bytes, down from 144.
    Fits in 112 bytes with 0 to spare, at 0% of the tolerances.

    lift: 3 of 5 values kept, tolerance 0.10
      alpha  3 of 5 kept  its own axis

    trim: 2 of 4 values kept, tolerance 0.1
      speed  2 of 4 kept  its own axis

    """

  with_packed(lift_and_trim("0.1"), () => {
    expect run_command("thin in.aero out --fit 112 --hold lift --worst 0")
      == CommandResult { stdout: expected }
  })
}

test "a tolerance of 0 isn't loosened to one step, even if that would fit" with scenarios {
  exact_trim = """

    trim: 4 of 4 values kept, tolerance 0.0
      speed  4 of 4 kept  its own axis
      No errors: every original value is met exactly.

    """

  with_packed(lift_and_trim("0"), () => {
    options = each("", "--fit 1000", "--fit 128", "--fit 120 --up-to 10000")
    expect run_command("thin in.aero out {options}").stdout.ends_with(exact_trim)
    expect run_command("thin in.aero out --fit 112 --up-to 10000")
      == refusal(4, "in.aero: needs 120 bytes even at 10000%")
  })
}

test "each table stops at its own step, even with room for the whole input" with scenarios {
  text = """
    axis speed 10 20 30 40
    table drag over speed within 0.004
    0.030 0.027 0.023 0.020
    table rpm over speed within 50
    3000 3333 3667 4000

    """

  expected = """
    Wrote 83 bytes, down from 107.
    Fits in 1000 bytes with 917 to spare, at 0% of the tolerances.

    drag: 2 of 4 values kept, tolerance 0.001, tightened from 0.004
      speed  2 of 4 kept  shared by 2 tables
      Worst errors:
        speed  original       new      error  of tolerance
           20     0.027  0.026666  -0.000334           34%

    rpm: 2 of 4 values kept, tolerance 1, tightened from 50
      speed  2 of 4 kept  shared by 2 tables
      Worst errors:
        speed  original       new   error  of tolerance
           20      3333  3333.334  +0.334           34%

    """

  with_packed(Typed { text, packed_size: 107 }, () => {
    expect run_command("thin in.aero out --fit 1000 --worst 1")
      == CommandResult { stdout: expected }
  })
}

// The options themselves.

test "a mistake in the options for fitting is named, and nothing is written" with scenarios {
  mistakes = [
    ("--fit -1", "--fit"),
    ("--fit 130.5", "--fit"),
    ("--fit 1k", "--fit"),
    ("--fit=", "--fit"),
    ("--fit 130 --up-to 99", "--up-to"),
    ("--fit 130 --up-to 10001", "--up-to"),
    ("--fit 130 --up-to 150%", "--up-to"),
    ("--up-to 100", "--up-to needs --fit"),
    ("--hold lift", "--hold needs --fit"),
    ("--fit 130 --hold thrust --hold lift", "in.aero has no table called thrust"),
    ("--fit 0 --hold lift --hold alpha", "in.aero has no table called alpha"),
  ]

  with_packed(
    curves,
    () => for (options, problem) in mistakes {
      run = run_command("thin in.aero out {options}")
      expect run.exit_code == 2 and run.stdout == "" and run.stderr.contains(problem)
      expect read_file_bytes("out") is none
    },
  )
}

test "--fit takes any number of bytes, however large" with scenarios {
  with_packed(curves, () => {
    expect run_command("thin in.aero out --fit 100000000000000000136").stdout.lines()[1]
      == "Fits in 100000000000000000136 bytes with 100000000000000000000 to spare, "
        + "at 0% of the tolerances."
  })
}

test "a table with any name can be held" with scenarios {
  with_tool(
    () => for name in ["-Cm", "α", "a,b=c"] {
      expect pack_text("axis x 0 1\ntable {name} over x within 5\n1 2").exit_code == 0
      printed = run_command("thin in.aero out --fit 99 --hold {name}").stdout
      expect printed.contains("tolerance 5\n")
    }
  )
}
