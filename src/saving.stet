// Saves a command's output file, unless that would destroy something or spoil the report.
import file_changes { Snapshot }
import io
import ./binary
import ./layout

const standard_output: Path = "/dev/stdout"
const null_device: Path = "/dev/null"
const own_terminal: Path = "/dev/tty"

// Either the output isn't allowed, or the system failed. Each holds the message for the user.
pub type NotSaved = refused(Text) | failed(Text)

// The files that a command may replace, besides an empty one.
pub table Replaces | description: Str {
  thinned_files    | "a thinned table file"
  table_files      | "a table file"
}

// What a save is about to write to.
type Target =
  | file(Snapshot)         // A regular file as it was when it was read. It may be missing.
  | device_pipe_or_folder  // These are never read.

// Saves the bytes that were made from `input`, if the output passes each check.
pub fn save_if_allowed(output: Path, bytes: [u8], input: Path, replaces: Replaces) {
  // There's one way to change a file here, so the claims below cover every change.
  claim never uses files except [files.read, write_all_or_nothing]
  claim before write_all_or_nothing(to, saved, _) { to == output and saved == bytes }
  claim if succeeds { write_all_or_nothing returned _ }

  // The input isn't replaced. A link to it could be made during a long search, so only a check
  // that's made in this call counts, when the bytes are ready.
  claim before write_all_or_nothing(to, _, _) { last refuse_if_input(input, to) returned _ }

  // The file and the report never go to one place, unless that throws both away.
  claim before write_all_or_nothing(to, _, _) {
    (any io.is_same_file(a, b) returned false { a == to and b == standard_output })
      or any io.is_same_file(a, b) returned true { a == to and b == null_device }
  }

  // A file is replaced only if `replaces` allows it, and the write expects the contents that were
  // judged.
  claim before write_all_or_nothing(to, _, over) {
    if over is :file(expected) {
      last file_changes.snapshot(to, _) returned seen
        and seen.bytes == expected.bytes
        and is_replaceable(seen.bytes else [], replaces)
    } else {
      last io.stat(to) returned some(found) and found.kind is not :file
    }
  }

  // That rule trusts `replaces`. This one adds that no choice of it lets a run replace typed
  // tables, or anything else that isn't a table file.
  claim before write_all_or_nothing(to, _, _) {
    (last io.stat(path) returned some(found) and path == to and found.kind is not :file)
      or (last file_changes.snapshot(path, _) returned seen
        and path == to
        and is_replaceable(seen.bytes else [], :table_files))
  }

  // The input has been read by now, so a path that can't be looked up is the output.
  {
    loop {
      refuse_if_input(input, output)
      refuse_if_standard_output(output)

      // A file of the wrong kind may be far too large to read whole, so its start is judged first.
      stat = io.stat(output)
      if stat?.kind is :file {
        refuse_if_wrong_kind(output, read_signature(output), replaces)
      }

      target = read_target(output, stat)
      if target is :file(seen) { refuse_if_wrong_kind(output, seen.bytes else [], replaces) }

      // If another run has saved there since, its file has to be judged too.
      write_all_or_nothing(output, bytes, target) catch io.Error { reason: :changed, .. } {
        continue
      }

      return
    }
  } catch io.Error(e) {
    fail NotSaved.failed(e.unquoted())
  }
}

fn refuse_if_input(input: Path, output: Path) {
  claim if succeeds {
    last io.is_same_file(a, b) returned false and a == input and b == output
  }

  if io.is_same_file(input, output) {
    fail NotSaved.refused("the output would overwrite the input")
  }
}

// A file that's written there would be mixed with the report.
fn refuse_if_standard_output(output: Path) {
  if io.is_same_file(output, null_device) { return }

  // This name for a terminal is a device of its own.
  is_report_terminal = Terminal.is_terminal(:output) and io.is_same_file(output, own_terminal)
  if is_report_terminal or io.is_same_file(output, standard_output) {
    fail NotSaved.refused("the output is standard output, where the report goes")
  }
}

// `contents` is what the output holds, or just the start of that.
fn refuse_if_wrong_kind(output: Path, contents: [u8], replaces: Replaces) {
  claim succeeds == is_replaceable(contents, replaces)

  if contents.is_empty() or binary.has_signature(contents, is_thinned: true) { return }
  if replaces is :table_files and binary.has_signature(contents, is_thinned: false) { return }
  fail NotSaved.refused("{output.display()}: exists and isn't {replaces.description}")
}

spec fn is_replaceable(bytes: [u8], replaces: Replaces) -> Bool {
  bytes.is_empty()
    or layout.has_signature(bytes, true)
    or (replaces is :table_files and layout.has_signature(bytes, false))
}

// Returns the bytes where a table file has its signature, or fewer if the file is shorter.
fn read_signature(path: Path) -> List<u8> {
  var start = List.filled(binary.signature_size, u8(0))
  count = io.open(path).read_at(0, edit start)
  start.truncate(count)
  start
}

// `stat` is the output's, and is none if that's missing.
fn read_target(output: Path, stat: io.Stat?) -> Target {
  if stat is some(found) and found.kind is not :file { return :device_pipe_or_folder }
  :file(file_changes.snapshot(output))
}

// Fails with :changed if the output is a file that no longer holds what was read there.
fn write_all_or_nothing(output: Path, bytes: [u8], target: Target) {
  // Both of these calls are all-or-nothing, unless the output is a device or is named through /dev.
  claim never uses files except [files.read, io.save, Snapshot.replace_if_unchanged]
  claim before io.save(to, saved, is_durable) { to == output and saved == bytes and is_durable }
  claim before Snapshot.replace_if_unchanged(over, to, saved, _) {
    to == output and saved == bytes and target is :file(expected) and over.bytes == expected.bytes
  }

  claim if succeeds {
    io.save returned _ or Snapshot.replace_if_unchanged returned _
  }

  :file(seen) = target else return io.save(output, bytes)

  // A file that's named through /dev, such as /dev/fd/3, can only be written directly.
  seen.replace_if_unchanged(output, bytes) catch io.Error { reason: :invalid, .. } {
    io.save(output, bytes)
  }
}
