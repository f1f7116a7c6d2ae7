// The command line, and what each command reads, saves and prints.
import cli
import file_changes
import io
import system
import ./audit
import ./binary
import ./checked { Checked, thin_at }
import ./fit { Ceiling, Goal, Room }
import ./layout
import ./levels { Level }
import ./report
import ./saving { NotSaved, save_if_allowed }
import ./tables { TableFile }
import ./text_form

// Shrinks binary lookup tables, by removing the grid lines that interpolation can replace.
type Command =
  | thin(input: cli.File, output: cli.File, ThinOptions)  // write a smaller file, and report on it
  | pack(text: cli.File, output: cli.File)  // make a binary table file from its text form
  | unpack(input: cli.File)  // print a binary table file in its text form

data ThinOptions {
  worst: Size = 3,          // list the N worst errors of each table
  room: Room?,              // scale the tolerances so that the file just fits in this many bytes
  up_to: Ceiling?,          // the highest percent that --fit may scale to, 100 by default
  held: List<cli.AnyText>,  // have --fit keep this table's tolerance as it is
}
  where room is not none or up_to is none, "--up-to needs --fit",
    room is not none or held.is_empty(), "--hold needs --fit"

Command is cli.Cli

ThinOptions is cli.Cli {
  worst as "--worst N", room as "--fit BYTES", up_to as "--up-to PERCENT", held as "--hold TABLE"
}

fn ThinOptions.goal(self) -> Goal? {
  claim result?.room == @room
  claim if result is some(goal) {
    goal.up_to == (@up_to else 100) and goal.held == @held.map(name => name.text())
  }

  Goal {
    room: try @room,
    up_to: @up_to else levels.unchanged,
    held: @held.map(name => name.text()),
  }
}

// The ways that a run can fail, apart from a save. Each one holds the message for the user.
type Failure = bad_input(Text) | bad_arguments(Text) | print_failed(Text) | too_large(Text)

// Every change to a file is made by this one function, so its claims hold for the whole program.
claim never uses files except [files.read, save_if_allowed]

// A file's bytes are read only as the input, or to see whether it may be replaced. So the next
// claim misses no input.
claim never uses io.read except [load, file_changes.snapshot]

// A save can only protect the input that it's told of. This adds that it's told of the file that
// the run really read.
claim before saving.write_all_or_nothing(to, _, _) {
  last saving.refuse_if_input(input, output) returned _
    and output == to
    and (every load(from) returned _ { from == input })
    and every io.read_text(from, _) returned _ { from == input }
}

fn thin_file(input: Path, output: Path, worst: Size, goal: Goal?) {
  // What's saved is the layout of tables that keep every promise to those in the input, with the
  // tolerances of one level.
  claim before save_if_allowed(to, saved) {
    to == output
      and last io.read(from, _) returned contents
      and from == input
      and saved.size <= contents.size
      and last load returned loaded
      and contents == layout.file_bytes(loaded)
      and not loaded.is_thinned
      and binary.decode(saved) returns read_back
      and saved == layout.file_bytes(read_back)
      and last thin_at(_, level, held) returned _
      and if goal is some(wanted) {
        held == wanted.held and audit.keeps_promises(levels.apply(loaded, level, held), read_back)
      } else {
        audit.keeps_promises(loaded, read_back)
      }
  }

  // It never replaces an original.
  claim before save_if_allowed(_, _, _, replaces) { replaces is :thinned_files }

  // It fits the aircraft, and is no looser than the students allowed.
  claim before save_if_allowed(_, saved) {
    if goal is some(wanted) {
      saved.size <= wanted.room.value()
        and last load returned loaded
        and binary.decode(saved) returns read_back
        and levels.is_no_looser(loaded, read_back, wanted.up_to, wanted.held)
    }
  }

  // No table is made to store its own rounding, by a tolerance that's tightened to nothing.
  claim before save_if_allowed(_, saved) {
    last load returned loaded
      and binary.decode(saved) returns read_back
      and levels.stops_at_one_step(loaded, read_back)
  }

  // The report is about those same two files.
  claim before report.sections(was, now, _, count) {
    count == worst
      and last load returned loaded
      and was == loaded
      and last save_if_allowed(_, saved) returned _
      and binary.decode(saved) returns read_back
      and now == read_back
  }

  // After the save, it prints the sizes of what was saved and read, how it fits if that was asked,
  // and then each table's section.
  claim before print(_) { save_if_allowed returned _ }
  claim if succeeds {
    load.calls.size == 1
      and save_if_allowed.calls.size == 1
      and last load returned loaded
      and last save_if_allowed(_, saved) returned _
      and last report.sections returned sections
      and last thin_at(_, level, _) returned _
      and last report.fit_line(size, asked, reported) returned fit_line
      and size == saved.size
      and asked == goal
      and reported == level
      and (fit_line == "") == (goal is none)
      and io.printed()
        == "Wrote {saved.size} bytes, down from {binary.file_size(loaded)}.\n".bytes
          + fit_line.bytes
          + sections.join("").bytes
  }

  original = load(input)
  if original.is_thinned {
    fail Failure.bad_input("{input.display()}: already thinned, so start from its original")
  }

  level = if goal is some(wanted) { fit_level(input, original, wanted) } else { levels.unchanged }
  Checked { bytes, thinned, errors } = thin_at(original, level, goal?.held else [])

  save_if_allowed(output, bytes, input, :thinned_files)
  print(report.size_line(bytes.size, binary.file_size(original)))
  prove io.printed() == "Wrote {bytes.size} bytes, down from {binary.file_size(original)}.\n".bytes
  print(report.fit_line(bytes.size, goal, level))
  print(report.sections(original, thinned, errors, worst).join(""))
}

fn fit_level(input: Path, file: TableFile, goal: Goal) -> Level {
  claim if succeeds {
    result <= goal.up_to
      and fit.thinned_size(file, result, goal.held) returns _
      and fit.thinned_size(file, result, goal.held) <= goal.room.value()
  }

  for name in goal.held {
    if not file.tables.any(table => table.name == name) {
      fail Failure.bad_arguments("--hold: {input.display()} has no table called {name}")
    }
  }

  fit.choose_level(file, goal) catch e { fail Failure.too_large("{input.display()}: {e}") }
}

fn pack(text_path: Path, output: Path) {
  text = io.read_text(text_path) catch e { fail Failure.bad_input(e.unquoted()) }
  file = text_form.parse(text) catch e { fail Failure.bad_input("{text_path.display()}: {e}") }
  bytes = binary.encode(file)
  save_if_allowed(output, bytes, text_path, :table_files)
  print("Wrote {bytes.size} bytes.\n")
}

fn load(path: Path) -> TableFile {
  claim every io.read(from, _) returned _ { from == path }
  claim if succeeds {
    last io.read(from, _) returned contents
      and from == path
      and contents == layout.file_bytes(result)
  }

  bytes = io.read(path) catch e { fail Failure.bad_input(e.unquoted()) }
  binary.decode(bytes) catch e { fail Failure.bad_input("{path.display()}: {e}") }
}

fn print(text: Str) {
  claim if succeeds { io.printed() == text.bytes }

  io.with_stdout(add => add(text)) catch e { fail Failure.print_failed("output was lost: {e}") }
}

fn run(command: Command) {
  match command {
    :thin(input, output, options) =>
      thin_file(input.path(), output.path(), options.worst, options.goal())
    :pack(text, output) => pack(text.path(), output.path())
    :unpack(input) => print(text_form.show(load(input.path())))
  }
}

fn report_error(exit_code: u8, message: Str) -> u8 {
  io.report(exit_code, "thinner: {system.unquoted_line(message)}")
}

fn main() -> u8 {
  command = cli.read<Command>("thinner") catch e { return cli.report(e) }
  run(command) catch failure {
    return match failure {
      Failure(:bad_input(message)) => report_error(1, message)
      Failure(:bad_arguments(message)) | NotSaved(:refused(message)) => report_error(2, message)
      Failure(:print_failed(message)) | NotSaved(:failed(message)) => report_error(3, message)
      Failure(:too_large(message)) => report_error(4, message)
    }
  }

  0
}
