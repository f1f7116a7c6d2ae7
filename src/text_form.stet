// The text form of a table file, in which people write and read their tables.
//
//   # A comment. The ! marks an essential value.
//   axis speed 10 15! 20
//   axis flap 0 30
//
//   table lift over speed flap within 0.01
//     0.20 0.61
//     0.22 0.64
//     0.23 0.66
//
// A table of several axes has one row on each line, or is a single column. Other numbers may be
// laid out in any way. Axes with the same name are labeled speed, speed/2 and so on, in order, and
// a line that says `thinned` marks a file that has been thinned.
import ./numbers { Number }
import ./tables { Axis, Builder, Misfit, Name, Places, Table, TableFile, Tick }

pub data Mistake { line: Int, problem: Text }

Mistake is Shown {
  fn text(self) -> Text { "line {@line}: {@problem}" }
}

type Word { text: Str, line: Int }

// A line that begins with a keyword, and the lines of numbers below it.
type Section { keyword: Word, heading: List<Word>, body: List<Word> = [] }

pub fn parse(text: Str) -> TableFile fails Mistake {
  var builder = Builder.new(), positions = Map<Text, Size>(), is_thinned = false
  var labeler = Labeler {}
  with_line_feeds = text.replace("\r\n", "\n").replace("\r", "\n")
  for section in split_sections(with_line_feeds) {
    match section.keyword.text {
      "axis" => {
        label = section.heading.first() else fail mistake(section.keyword, "expected a name")
        if positions.has(label.text) { fail mistake(label, "there's already an axis {label.text}") }
        positions[label.text] = builder.add_axis(parse_axis(section, edit labeler))
      }
      "table" => {
        table = parse_table(section, positions)
        name = copy table.name
        {
          // Rows mean nothing unless the axes make a grid, so a wrong heading is reported first.
          _ = builder.value_count(table.axes)
          check_rows(section, table.axes.map(at => builder.axes[at].ticks.size))
          builder.add_table(table)
        } catch Misfit(misfit) {
          fail mistake(section.keyword, "table {name} {misfit}")
        }
      }
      "thinned" if section.heading.is_empty() and section.body.is_empty() => is_thinned = true
      else => fail mistake(section.keyword, "expected an axis or a table")
    }
  }

  builder.finish(is_thinned)
}

fn split_sections(text: Str) -> List<Section> {
  var sections = List<Section>()
  for index, line in text.trim_prefix("\u{feff}").lines() {
    words = line.cut('#').0.words().map(word => Word { text: word, line: index + 1 })
    first = words.first() else continue
    if sections.is_empty() or first.text is "axis" | "table" | "thinned" {
      sections.push(Section { keyword: first, heading: copy words[1..] })
    } else {
      sections[sections.size - 1].body.extend(words)
    }
  }

  sections
}

fn parse_axis(section: Section, edit labeler: Labeler) -> Axis {
  label = section.heading[0]
  name = parse_name(Word { ..label, text: label.text.cut('/').0 })

  // Only the name is stored, so any other label would be lost.
  if label.text != labeler.next(name) {
    fail mistake(
      label,
      "axis {label.text}: a / only numbers the later axes of one name, in order, as in speed/2",
    )
  }

  words = (copy section.heading[1..]) + section.body
  if words.is_empty() { fail mistake(label, "axis {name} has no values") }
  written = words.map(word => parse_axis_value(word))
  places = most_places(written)

  var ticks = List<Tick>()
  for i, word in words {
    value = stored_value(word, written[i], places)
    if ticks.last() is some(last) and last.value >= value {
      fail mistake(word, "{word.text} isn't above the value before it")
    }

    ticks.push(Tick { value, is_essential: word.text.ends_with("!") })
  }

  Axis { name, places, ticks }
}

fn parse_table(section: Section, positions: Map<Text, Size>) -> Table {
  heading = section.heading
  if heading.size < 5 or heading[1].text != "over" or heading[heading.size - 2].text != "within" {
    fail mistake(section.keyword, "expected: table NAME over AXIS... within TOLERANCE")
  }

  name = parse_name(heading[0])
  axes = heading[2..heading.size - 2].map(label => {
    positions.get(label.text) else fail mistake(label, "there's no axis {label.text} above")
  })

  within = heading[heading.size - 1]
  limit = parse_number(within)
  written = section.body.map(word => parse_number(word))
  places = max(most_places(written), limit.places)
  tolerance = u32.of(limit.steps(places))
    else fail mistake(within, "a tolerance is from 0 to {numbers.show(u32.max_value(), places)}")
  values = List.filled_by(written.size, i => stored_value(section.body[i], written[i], places))
  Table { name, places, tolerance, axes, values }
}

// Refuses a table of several axes unless it has one row on each line, or is a single column. Its
// values would add up even if the heading had the axes in the wrong order, but its rows may not.
fn check_rows(section: Section, axis_sizes: [Int]) {
  lines = section.body.chunks_by(word => word.line)
  if axis_sizes.size == 1 or lines.all(line => line.size == 1) { return }

  row_size = axis_sizes[axis_sizes.size - 1]
  wrong = lines.first_where(line => line.size != row_size) else return
  (name, last_axis) = (section.heading[0].text, section.heading[section.heading.size - 3].text)
  row = if row_size == 1 { "1 value" } else { "{row_size} values" }
  fail mistake(
    wrong[0],
    "table {name} needs {row} on each line, one for each {last_axis}, but has {wrong.size}",
  )
}

fn parse_name(word: Word) -> Name {
  Name.of(word.text)
    else fail mistake(word, "a name has 1 to {tables.max_name_bytes} printable bytes, and no /")
}

fn parse_number(word: Word) -> Number { numbers.parse(word.text) else fail not_a_number(word) }

// Reads a number that may have a ! after it.
fn parse_axis_value(word: Word) -> Number {
  if word.text == "!" {
    fail mistake(word, "a ! goes straight after its value, with no space")
  }

  numbers.parse(word.text.trim_suffix("!")) else fail not_a_number(word)
}

fn not_a_number(word: Word) -> Mistake {
  mistake(word, "{word.text} isn't a number of up to 9 decimal places that fits in 32 bits")
}

fn most_places(written: [Number]) -> Places { written.map(number => number.places).max() else 0 }

fn stored_value(word: Word, number: Number, places: Places) -> i32 {
  i32.of(number.steps(places)) else fail mistake(
    word,
    "{word.text} doesn't fit in 32 bits with {places.with_noun("decimal place")}",
  )
}

fn mistake(word: Word, take problem: Text) -> Mistake { Mistake { line: word.line, problem } }

// Gives each of a file's axes a different label, in turn: speed, speed/2, speed/3 and so on.
type Labeler { counts: Map<Text, Int> = Map() }

fn Labeler.next(edit self, name: Name) -> Text {
  edit count = @counts.get_or_insert(name, 0)
  count += 1
  if count == 1 { name } else { "{name}/{count}" }
}

pub fn labels(axes: [Axis]) -> List<Text> {
  var labeler = Labeler {}
  axes.map(axis => labeler.next(axis.name))
}

pub fn show(file: TableFile) -> Text {
  axis_labels = labels(file.axes)
  var out = if file.is_thinned { "thinned\n" } else { "" }
  for at, axis in file.axes {
    out.add("axis {axis_labels[at]}")
    for tick in axis.ticks {
      out.add(" {numbers.show(tick.value, axis.places)}")
      if tick.is_essential { out.add("!") }
    }

    out.add("\n")
  }

  for table in file.tables {
    over = table.axes.map(at => axis_labels[at]).join(" ")
    out.add(
      "\ntable {table.name} over {over} within {numbers.show(table.tolerance, table.places)}\n"
    )
    last_axis = file.axes[table.axes[table.axes.size - 1]]
    for row in table.values.chunks(last_axis.ticks.size) {
      out.add("  {row.map(value => numbers.show(value, table.places)).join(" ")}\n")
    }
  }

  out
}
