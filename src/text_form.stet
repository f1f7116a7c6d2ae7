// The text form of a table file, in which people write and read their tables.
//
//   # A comment. The ! marks an essential value.
//   axis speed 10 15! 20
//   axis flap 0 30
//
//   table lift over speed flap within 0.01
//     0.20 0.61
//     0.22 0.64
//     0.23 0.66
//
// A table of several axes has one row on each line, or is a single column. Other numbers may be
// laid out in any way. Axes with the same name are labeled speed, speed/2 and so on, in order, and
// a line that says `thinned` marks a file that has been thinned.
import ./numbers { Number }
import ./tables { Axis, Builder, Misfit, Name, Places, Table, TableFile, Tick }

pub data Mistake { line: Int, problem: Text }

Mistake is Shown {
  fn text(self) -> Text { "line {@line}: {@problem}" }
}

type Word { text: Str, line: Int }

// A line that begins with a keyword, and the lines of numbers below it.
type Section { keyword: Word, heading: List<Word>, body: List<Word> = [] }

// What a table's heading says. `axes` are positions in the file, and `last_label` is the last of
// them as it was written.
type TableHeading { name: Name, axes: List<Size>, last_label: Str, tolerance: Word }

// The sections that have been read so far. `positions` has each axis's, by its label.
type Reader { builder: Builder, positions: Map<Text, Size> = Map(), labeler: Labeler = Labeler {} }

// Fails at the first section that has a mistake. `add_axis` and `add_table` say which of a
// section's mistakes comes first.
pub fn parse(text: Str) -> TableFile fails Mistake {
  var reader = Reader { builder: Builder.new() }, is_thinned = false
  with_line_feeds = text.replace("\r\n", "\n").replace("\r", "\n")
  for section in split_sections(with_line_feeds) {
    match section.keyword.text {
      "axis" => reader.add_axis(section)
      "table" => reader.add_table(section)
      "thinned" if section.heading.is_empty() and section.body.is_empty() => is_thinned = true
      else => fail mistake(section.keyword, "expected an axis or a table")
    }
  }

  (take reader.builder).finish(is_thinned)
}

fn split_sections(text: Str) -> List<Section> {
  var sections = List<Section>()
  for index, line in text.trim_prefix("\u{feff}").lines() {
    words = line.cut('#').0.words().map(word => Word { text: word, line: index + 1 })
    first = words.first() else continue
    if sections.is_empty() or first.text is "axis" | "table" | "thinned" {
      sections.push(Section { keyword: first, heading: copy words[1..] })
    } else {
      sections[sections.size - 1].body.extend(words)
    }
  }

  sections
}

// A mistake in the label is reported before one in the values.
fn Reader.add_axis(edit self, section: Section) {
  label = section.heading.first() else fail mistake(section.keyword, "expected a name")
  name = @parse_label(label)
  axis = parse_axis(label, name, (copy section.heading[1..]) + section.body)
  @positions[label.text] = @builder.add_axis(axis)
}

// Returns the name in the next axis's label. A repeated label is reported first, then a bad name,
// and then a label that's out of turn.
fn Reader.parse_label(edit self, label: Word) -> Name {
  if @positions.has(label.text) { fail mistake(label, "there's already an axis {label.text}") }
  name = parse_name(Word { ..label, text: label.text.cut('/').0 })

  // Only the name is stored, so any other label would be lost.
  if label.text != @labeler.next(name) {
    fail mistake(
      label,
      "axis {label.text}: a / only numbers the later axes of one name, in order, as in speed/2",
    )
  }

  name
}

fn parse_axis(label: Word, take name: Name, words: [Word]) -> Axis {
  if words.is_empty() { fail mistake(label, "axis {name} has no values") }
  written = words.map(word => parse_axis_value(word))
  places = most_places(written)

  var ticks = List<Tick>()
  for i, word in words {
    value = stored_value(word, written[i], places)
    if ticks.last() is some(last) and last.value >= value {
      fail mistake(word, "{word.text} isn't above the value before it")
    }

    ticks.push(Tick { value, is_essential: word.text.ends_with("!") })
  }

  Axis { name, places, ticks }
}

// Mistakes are reported in this order:
//   1. the heading's form, its name, or an axis that isn't above it
//   2. the tolerance or a value
//   3. axes that don't make a grid, since rows mean nothing without one
//   4. a line that isn't one row
//   5. the count of values, and then a name that an earlier table has
fn Reader.add_table(edit self, section: Section) {
  heading = @parse_table_heading(section)
  table = parse_table(heading, section.body)
  {
    extent = @builder.measure(heading.axes)
    check_rows(heading, section.body, extent.row_size)
    @builder.add_table(table)
  } catch Misfit(misfit) {
    fail mistake(section.keyword, "table {heading.name} {misfit}")
  }
}

fn Reader.parse_table_heading(self, section: Section) -> TableHeading {
  [name, Word { text: "over", .. }, .., last, Word { text: "within", .. }, tolerance] =
    section.heading
      else fail mistake(section.keyword, "expected: table NAME over AXIS... within TOLERANCE")

  TableHeading {
    name: parse_name(name),
    axes: section.heading[2..section.heading.size - 2].map(label => {
      @positions.get(label.text) else fail mistake(label, "there's no axis {label.text} above")
    }),
    last_label: last.text,
    tolerance,
  }
}

// A word that isn't a number is reported before a number that's out of range. Within each of those,
// the tolerance comes before the values.
fn parse_table(heading: TableHeading, body: [Word]) -> Table {
  limit = parse_number(heading.tolerance)
  written = body.map(word => parse_number(word))
  places = max(most_places(written), limit.places)
  tolerance = u32.of(limit.steps(places)) else fail mistake(
    heading.tolerance,
    "a tolerance is from 0 to {numbers.show(u32.max_value(), places)}",
  )

  values = List.filled_by(written.size, i => stored_value(body[i], written[i], places))
  Table { name: heading.name, places, tolerance, axes: heading.axes, values }
}

// Refuses a table of several axes unless it has one row on each line, or is a single column. Its
// values would add up even if the heading had the axes in the wrong order, but its rows may not.
fn check_rows(heading: TableHeading, body: [Word], row_size: Size) {
  lines = body.chunks_by(word => word.line)
  if heading.axes.size == 1 or lines.all(line => line.size == 1) { return }

  wrong = lines.first_where(line => line.size != row_size) else return
  row = if row_size == 1 { "1 value" } else { "{row_size} values" }
  needs = "table {heading.name} needs {row} on each line, one for each {heading.last_label}"
  fail mistake(wrong[0], "{needs}, but has {wrong.size}")
}

fn parse_name(word: Word) -> Name {
  Name.of(word.text)
    else fail mistake(word, "a name has 1 to {tables.max_name_bytes} printable bytes, and no /")
}

fn parse_number(word: Word) -> Number { numbers.parse(word.text) else fail not_a_number(word) }

// Reads a number that may have a ! after it.
fn parse_axis_value(word: Word) -> Number {
  if word.text == "!" {
    fail mistake(word, "a ! goes straight after its value, with no space")
  }

  numbers.parse(word.text.trim_suffix("!")) else fail not_a_number(word)
}

fn not_a_number(word: Word) -> Mistake {
  mistake(word, "{word.text} isn't a number of up to 9 decimal places that fits in 32 bits")
}

fn most_places(written: [Number]) -> Places { written.map(number => number.places).max() else 0 }

fn stored_value(word: Word, number: Number, places: Places) -> i32 {
  i32.of(number.steps(places)) else fail mistake(
    word,
    "{word.text} doesn't fit in 32 bits with {places.with_noun("decimal place")}",
  )
}

fn mistake(word: Word, take problem: Text) -> Mistake { Mistake { line: word.line, problem } }

// Gives each of a file's axes a different label, in turn: speed, speed/2, speed/3 and so on.
type Labeler { counts: Map<Text, Int> = Map() }

fn Labeler.next(edit self, name: Name) -> Text {
  edit count = @counts.get_or_insert(name, 0)
  count += 1
  if count == 1 { name } else { "{name}/{count}" }
}

pub fn labels(axes: [Axis]) -> List<Text> {
  var labeler = Labeler {}
  axes.map(axis => labeler.next(axis.name))
}

pub fn show(file: TableFile) -> Text {
  axis_labels = labels(file.axes)
  var out = if file.is_thinned { "thinned\n" } else { "" }
  for at, axis in file.axes {
    out.add("axis {axis_labels[at]}")
    for tick in axis.ticks {
      out.add(" {numbers.show(tick.value, axis.places)}")
      if tick.is_essential { out.add("!") }
    }

    out.add("\n")
  }

  for table in file.tables {
    over = table.axes.map(at => axis_labels[at]).join(" ")
    out.add(
      "\ntable {table.name} over {over} within {numbers.show(table.tolerance, table.places)}\n"
    )
    last_axis = file.axes[table.axes[table.axes.size - 1]]
    for row in table.values.chunks(last_axis.ticks.size) {
      out.add("  {row.map(value => numbers.show(value, table.places)).join(" ")}\n")
    }
  }

  out
}
