// These tests save through the whole program, on a simulated machine.
import file_details
import server/scenarios { check_all_or_nothing, check_concurrent, read_file_bytes, run_command }
import ./main { curves, glider, lift_and_side, refusal, wing, with_packed, with_tool }
import ./samples
import ./tables { TableFile }
import ./text_form

// What a save refuses to replace.

test "thin won't replace its input, or spend a tolerance twice" with scenarios {
  with_tool(() => {
    expect run_command("thin wing.aero wing.aero")
      == refusal(2, "the output would overwrite the input")
    expect run_command("thin wing.aero ./wing.aero")
      == refusal(2, "the output would overwrite the input")
    expect run_command("unpack wing.aero").stdout == wing

    expect run_command("thin wing.aero once").exit_code == 0
    expect run_command("thin once twice")
      == refusal(1, "once: already thinned, so start from its original")
    expect read_file_bytes("twice") is none
  })
}

test "a fitted file can't replace its input, or be fitted again" with scenarios {
  with_packed(curves, () => {
    expect run_command("thin in.aero ./in.aero --fit 130")
      == refusal(2, "the output would overwrite the input")
    expect run_command("thin in.aero once --fit 130").exit_code == 0
    expect run_command("thin once twice --fit 130")
      == refusal(1, "once: already thinned, so start from its original")
  })
}

test "a slip doesn't destroy the typed tables, or another original" with scenarios {
  with_packed(glider, () => {
    expect run_command("thin glider.aero glider.txt")
      == refusal(2, "glider.txt: exists and isn't a thinned table file")
    expect run_command("pack wing.txt glider.txt")
      == refusal(2, "glider.txt: exists and isn't a table file")
    expect read_file_bytes("glider.txt") == glider.text.bytes

    expect run_command("thin glider.aero wing.aero")
      == refusal(2, "wing.aero: exists and isn't a thinned table file")
    expect run_command("unpack wing.aero").stdout == wing
  })
}

test "a file that doesn't fit is reported before an output that's refused" with scenarios {
  log = "Run 12: the tunnel was cold.\n"
  with_packed(lift_and_side, () => {
    scenarios.write_file("log.txt", log)
    expect run_command("thin in.aero log.txt --fit 201 --up-to 10000")
      == refusal(4, "in.aero: needs 202 bytes even at 10000%")
    expect run_command("pack in.txt log.txt")
      == refusal(2, "log.txt: exists and isn't a table file")
    expect read_file_bytes("log.txt") == log.bytes
  })
}

test "the file isn't written to standard output" with scenarios {
  with_packed(glider, () => {
    // This machine has no such device until it's given one.
    scenarios.write_file("/dev/stdout", "")
    command = each("thin glider.aero /dev/stdout --fit 1024", "pack glider.txt /dev/stdout")
    expect run_command(command)
      == refusal(2, "the output is standard output, where the report goes")
    expect read_file_bytes("/dev/stdout") == "".bytes
  })
}

test "an output that can't be read isn't replaced" with scenarios {
  with_tool(() => {
    scenarios.write_file("out", "")
    scenarios.main_host()
      .run_function(() => file_details.chmod("out", 0o200) catch e { panic("{e}") })
    expect run_command("{each("thin wing.aero", "pack wing.txt")} out")
      == refusal(3, "out: access is denied")
    expect read_file_bytes("out") == "".bytes
  })
}

// Something that may be at the output already. A table file may be damaged, and cut short too.
type Occupant =
  | typed
  | other(List<u8>)
  | tables(is_thinned: Bool, damage: (Offset, u8)?, cut_at: Offset?)

type Offset = Int where 0 <= it < 20

fn Occupant.bytes(self, file: TableFile) -> List<u8> {
  match self {
    :typed => copy text_form.show(file).bytes
    :other(bytes) => bytes
    :tables(is_thinned, damage, cut_at) => {
      var bytes = binary.encode(TableFile { ..file, is_thinned })
      if damage is some((at, byte)) { bytes[at] = byte }
      if cut_at is some(at) { bytes.truncate(at) }
      bytes
    }
  }
}

test "a file is replaced just if it's empty, or its signature is one that the command may replace" (
  occupant: Occupant,
  seed: u64,
) with scenarios {
  before = occupant.bytes(samples.random_file(seed))
  thin_may = before.is_empty() or before.starts_with("AERO\u{1}\u{1}")
  pack_may = thin_may or before.starts_with("AERO\u{1}\u{0}")
  cases = [
    ("thin wing.aero", thin_may, "a thinned table file"),
    ("thin --fit 999 wing.aero", thin_may, "a thinned table file"),
    ("pack wing.txt", pack_may, "a table file"),
  ]

  with_tool(
    () => for at, (command, may_replace, kind) in cases {
      scenarios.write_file("out", before)
      run = run_command("{command} out")
      if may_replace {
        expect run == run_command("{command} new{at}") and run.exit_code == 0
        expect read_file_bytes("out") == read_file_bytes("new{at}")
      } else {
        expect run == refusal(2, "out: exists and isn't {kind}")
        expect read_file_bytes("out") == before
      }
    }
  )
}

// Saves that fail, or that overlap.

test "a path that can't be looked up is blamed on the input or the output" with scenarios {
  with_tool(() => {
    too_long = "x".repeat(300)
    expect run_command("thin {too_long} out").exit_code == 1
    expect run_command("thin wing.aero {too_long}").exit_code == 3
  })
}

test "whatever fails, pack writes all of its file or none" with scenarios {
  with_tool(() => check_all_or_nothing("pack wing.txt out"))
}

test "whatever fails, thin writes all of its file or none" with scenarios {
  with_tool(() => check_all_or_nothing("thin wing.aero out"))
}

test "whatever fails, an earlier output is replaced in full or not at all" with scenarios {
  with_tool(() => {
    expect run_command("thin wing.aero out --fit 999").exit_code == 0
    check_all_or_nothing("thin wing.aero out")
  })
}

test "two commands that write one file act as if they took turns" with scenarios {
  with_tool(() => check_concurrent("thin wing.aero out", "pack wing.txt out"))
}

test "thin never replaces the file of a pack that runs at the same time" with scenarios {
  with_tool(() => {
    expect run_command("thin wing.aero out --fit 999").exit_code == 0
    check_concurrent("thin wing.aero out", "pack wing.txt out")
  })
}
