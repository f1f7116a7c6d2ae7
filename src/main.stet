// The command line. This is the only module that touches files.
import cli
import file_changes { Snapshot }
import io
import system
import ./audit
import ./binary
import ./checked { Checked, thin_at }
import ./fit { Ceiling, Goal, Room }
import ./layout
import ./levels { Level }
import ./report
import ./tables { TableFile }
import ./text_form

// Shrinks binary lookup tables, by removing the grid lines that interpolation can replace.
type Command =
  | thin(input: cli.File, output: cli.File, ThinOptions)  // write a smaller file, and report on it
  | pack(text: cli.File, output: cli.File)  // make a binary table file from its text form
  | unpack(input: cli.File)  // print a binary table file in its text form

data ThinOptions {
  worst: Size = 3,          // list the N worst errors of each table
  room: Room?,              // scale the tolerances so that the file just fits in this many bytes
  up_to: Ceiling?,          // the highest percent that --fit may scale to, 100 by default
  held: List<cli.AnyText>,  // have --fit keep this table's tolerance as it is
}
  where room is not none or up_to is none, "--up-to needs --fit",
    room is not none or held.is_empty(), "--hold needs --fit"

Command is cli.Cli

ThinOptions is cli.Cli {
  worst as "--worst N", room as "--fit BYTES", up_to as "--up-to PERCENT", held as "--hold TABLE"
}

fn ThinOptions.goal(self) -> Goal? {
  claim result?.room == @room
  claim if result is some(goal) {
    goal.up_to == (@up_to else 100) and goal.held == @held.map(name => name.text())
  }

  Goal {
    room: try @room,
    up_to: @up_to else levels.unchanged,
    held: @held.map(name => name.text()),
  }
}

// The ways that a run can fail. Each one holds the message for the user.
type Failure = bad_input(Text) | bad_arguments(Text) | write_failed(Text) | too_large(Text)

// The files that a command may replace, besides an empty one.
table Replaces  | description: Str {
  thinned_files | "a thinned table file"
  table_files   | "a table file"
}

spec fn is_replaceable(bytes: [u8], replaces: Replaces) -> Bool {
  bytes.is_empty()
    or layout.has_header(bytes, true)
    or (replaces is :table_files and layout.has_header(bytes, false))
}

// Nothing is written except by `save`, and that does nothing to a file but save it whole.
claim never uses files except [files.read, save]
claim never uses files except [files.read, write]
claim never uses files except [files.read, io.save, Snapshot.replace_if_unchanged]

// Nothing is saved over a file that has been read, except to see whether it may be replaced.
claim never uses io.read except [load, file_changes.snapshot]

claim before write(to, _, _) {
  last refuse_to_overwrite(input, output) returned _
    and output == to
    and (every load(from) returned _ { from == input })
    and every io.read_text(from, _) returned _ { from == input }
}

// No run replaces typed tables, or anything else that isn't a table file.
claim before write(to, _, _) {
  (last io.stat(path) returned some(found) and path == to and found.kind is not :file)
    or (last file_changes.snapshot(path, _) returned seen
      and path == to
      and is_replaceable(seen.bytes else [], :table_files))
}

const standard_output: Path = "/dev/stdout"
const null_device: Path = "/dev/null"
const own_terminal: Path = "/dev/tty"

// The file and the report never go to one place, unless that throws both away.
claim before write(to, _, _) {
  (any io.is_same_file(a, b) returned false { a == to and b == standard_output })
    or any io.is_same_file(a, b) returned true { a == to and b == null_device }
}

fn thin_file(input: Path, output: Path, worst: Size, goal: Goal?) {
  // What's saved is the layout of tables that keep every promise to those in the input, with the
  // tolerances of one level.
  claim before save(to, saved) {
    to == output
      and last io.read(from, _) returned contents
      and from == input
      and saved.size <= contents.size
      and last load returned loaded
      and contents == layout.file_bytes(loaded)
      and not loaded.is_thinned
      and binary.decode(saved) returns read_back
      and saved == layout.file_bytes(read_back)
      and last thin_at(_, level, held) returned _
      and if goal is some(wanted) {
        held == wanted.held and audit.keeps_promises(levels.apply(loaded, level, held), read_back)
      } else {
        audit.keeps_promises(loaded, read_back)
      }
  }

  // It never replaces an original.
  claim before save(_, _, _, replaces) { replaces is :thinned_files }

  // It fits the aircraft, and is no looser than the students allowed.
  claim before save(_, saved) {
    if goal is some(wanted) {
      saved.size <= wanted.room.value()
        and last load returned loaded
        and binary.decode(saved) returns read_back
        and levels.is_no_looser(loaded, read_back, wanted.up_to, wanted.held)
    }
  }

  // No table is made to store its own rounding, by a tolerance that's tightened to nothing.
  claim before save(_, saved) {
    last load returned loaded
      and binary.decode(saved) returns read_back
      and levels.stops_at_one_step(loaded, read_back)
  }

  // The report is about those same two files.
  claim before report.sections(was, now, _, count) {
    count == worst
      and last load returned loaded
      and was == loaded
      and last save(_, saved) returned _
      and binary.decode(saved) returns read_back
      and now == read_back
  }

  // After the save, it prints the sizes of what was saved and read, how it fits if that was asked,
  // and then each table's section.
  claim before print(_) { save returned _ }
  claim if succeeds {
    load.calls.size == 1
      and save.calls.size == 1
      and last load returned loaded
      and last save(_, saved) returned _
      and last report.sections returned sections
      and last thin_at(_, level, _) returned _
      and last report.fit_line(size, asked, reported) returned fit_line
      and size == saved.size
      and asked == goal
      and reported == level
      and (fit_line == "") == (goal is none)
      and io.printed()
        == "Wrote {saved.size} bytes, down from {binary.file_size(loaded)}.\n".bytes
          + fit_line.bytes
          + sections.join("").bytes
  }

  original = load(input)
  if original.is_thinned {
    fail Failure.bad_input("{input.display()}: already thinned, so start from its original")
  }

  level = if goal is some(wanted) { fit_level(input, original, wanted) } else { levels.unchanged }
  Checked { bytes, thinned, errors } = thin_at(original, level, goal?.held else [])

  save(output, bytes, input, :thinned_files)
  print(report.size_line(bytes.size, binary.file_size(original)))
  prove io.printed() == "Wrote {bytes.size} bytes, down from {binary.file_size(original)}.\n".bytes
  print(report.fit_line(bytes.size, goal, level))
  print(report.sections(original, thinned, errors, worst).join(""))
}

fn fit_level(input: Path, file: TableFile, goal: Goal) -> Level {
  claim if succeeds {
    result <= goal.up_to
      and fit.thinned_size(file, result, goal.held) returns _
      and fit.thinned_size(file, result, goal.held) <= goal.room.value()
  }

  for name in goal.held {
    if not file.tables.any(table => table.name == name) {
      fail Failure.bad_arguments("--hold: {input.display()} has no table called {name}")
    }
  }

  fit.choose_level(file, goal) catch e { fail Failure.too_large("{input.display()}: {e}") }
}

fn pack(text_path: Path, output: Path) {
  text = io.read_text(text_path) catch e { fail Failure.bad_input(e.unquoted()) }
  file = text_form.parse(text) catch e { fail Failure.bad_input("{text_path.display()}: {e}") }
  bytes = binary.encode(file)
  save(output, bytes, text_path, :table_files)
  print("Wrote {bytes.size} bytes.\n")
}

fn load(path: Path) -> TableFile {
  claim every io.read(from, _) returned _ { from == path }
  claim if succeeds {
    last io.read(from, _) returned contents
      and from == path
      and contents == layout.file_bytes(result)
  }

  bytes = io.read(path) catch e { fail Failure.bad_input(e.unquoted()) }
  binary.decode(bytes) catch e { fail Failure.bad_input("{path.display()}: {e}") }
}

fn refuse_to_overwrite(input: Path, output: Path) {
  claim if succeeds {
    last io.is_same_file(a, b) returned false and a == input and b == output
  }

  if io.is_same_file(input, output) {
    fail Failure.bad_arguments("the output would overwrite the input")
  }
}

// Whether a file that's written here would be mixed with the report.
fn is_standard_output(output: Path) -> Bool {
  if io.is_same_file(output, null_device) { return false }

  // This name for a terminal is a device of its own.
  if Terminal.is_terminal(:output) and io.is_same_file(output, own_terminal) { return true }
  io.is_same_file(output, standard_output)
}

fn save(output: Path, bytes: [u8], input: Path, replaces: Replaces) {
  claim before write(to, saved, _) { to == output and saved == bytes }
  claim if succeeds { write returned _ }

  // A link to the input could be made during a long search. So only a check that's made in this
  // call counts, when the bytes are ready.
  claim before write(to, _, _) { last refuse_to_overwrite(input, to) returned _ }
  claim before write(to, _, over) {
    if over is some(expected) {
      last file_changes.snapshot(to, _) returned seen
        and seen.bytes == expected.bytes
        and is_replaceable(seen.bytes else [], replaces)
    } else {
      last io.stat(to) returned some(found) and found.kind is not :file
    }
  }

  // The input has been read by now, so a path that can't be looked up is the output.
  {
    loop {
      refuse_to_overwrite(input, output)
      if is_standard_output(output) {
        fail Failure.bad_arguments("the output is standard output, where the report goes")
      }

      seen = inspect(output, replaces)

      // If another run has saved there since, its file has to be judged too.
      write(output, bytes, seen) catch io.Error { reason: :changed, .. } { continue }
      return
    }
  } catch io.Error(e) {
    fail Failure.write_failed(e.unquoted())
  }
}

// Refuses an output that mustn't be replaced, and otherwise returns what it holds. Returns none for
// a device, a pipe or a folder, which isn't read.
fn inspect(output: Path, replaces: Replaces) -> Snapshot? {
  if io.stat(output) is some(found) {
    if found.kind is not :file { return none }

    // A file of another kind may be far too large to read whole.
    var start = List.filled(binary.signature_bytes, u8(0))
    count = io.open(output).read_at(0, edit start)
    refuse_to_destroy(output, start[..count], replaces)
  }

  seen = file_changes.snapshot(output)
  refuse_to_destroy(output, seen.bytes else [], replaces)
  seen
}

fn refuse_to_destroy(output: Path, contents: [u8], replaces: Replaces) {
  claim succeeds == is_replaceable(contents, replaces)

  if contents.is_empty() or binary.has_header(contents, is_thinned: true) { return }
  if replaces is :table_files and binary.has_header(contents, is_thinned: false) { return }
  fail Failure.bad_arguments("{output.display()}: exists and isn't {replaces.description}")
}

// Saves all or nothing. Fails with :changed if the output no longer holds what was seen there.
fn write(output: Path, bytes: [u8], seen: Snapshot?) {
  claim before io.save(to, saved, is_durable) { to == output and saved == bytes and is_durable }
  claim before Snapshot.replace_if_unchanged(over, to, saved, _) {
    to == output and saved == bytes and seen is some(expected) and over.bytes == expected.bytes
  }

  claim if succeeds {
    io.save returned _ or Snapshot.replace_if_unchanged returned _
  }

  file = seen else return io.save(output, bytes)

  // A file that's named through /dev, such as /dev/fd/3, can only be written directly.
  file.replace_if_unchanged(output, bytes) catch io.Error { reason: :invalid, .. } {
    io.save(output, bytes)
  }
}

fn print(text: Str) {
  claim if succeeds { io.printed() == text.bytes }

  io.with_stdout(add => add(text)) catch e { fail Failure.write_failed("output was lost: {e}") }
}

fn run(command: Command) {
  match command {
    :thin(input, output, options) =>
      thin_file(input.path(), output.path(), options.worst, options.goal())
    :pack(text, output) => pack(text.path(), output.path())
    :unpack(input) => print(text_form.show(load(input.path())))
  }
}

fn report_error(exit_code: u8, message: Str) -> u8 {
  io.report(exit_code, "thinner: {system.unquoted_line(message)}")
}

fn main() -> u8 {
  command = cli.read<Command>("thinner") catch e { return cli.report(e) }
  run(command) catch failure {
    return match failure {
      :bad_input(message) => report_error(1, message)
      :bad_arguments(message) => report_error(2, message)
      :write_failed(message) => report_error(3, message)
      :too_large(message) => report_error(4, message)
    }
  }

  0
}
