import random { Rng }
import ./samples

const example = """
  # Run 12
  axis speed 10 12.5!
    20  # the tunnel's limit
  axis flap -5 30

  table lift over speed flap within 0.01
    0.2 0.615
    0.22 0.64
    -1 2
  """

fn problem(text: Str) -> Text {
  _ = parse(text) catch e { return "{e}" }
  "none"
}

// Reading and showing.

test "each axis and table gets the most places that its numbers have" {
  speed = Axis { ..samples.axis("speed", [100, 125, 200], essential: [125]), places: 1 }
  values: List<i32> = [200, 615, 220, 640, -1000, 2000]
  lift = Table { name: "lift", places: 3, tolerance: 10, axes: [0, 1], values }
  expected = TableFile { axes: [speed, samples.axis("flap", [-5, 30])], tables: [lift] }
  expect parse(example) == expected
  expect parse("\u{feff}" + example.replace("\n", "\r\n")) == expected
}

test "large numbers may be written with exponents" {
  expect parse("axis re 1.0000e+05 3.0000e+05\ntable p over re within 1e1\n1.013250e+05 9.9E4")
    == parse("axis re 100000 300000\ntable p over re within 10\n101325.0 99000")
}

test "what's shown reads back the same" (seed: u64, is_thinned: Bool) {
  file = TableFile { ..samples.random_file(seed), is_thinned }
  expect parse(show(file)) == file
}

test "a comment ends with its line, even if that's a lone carriage return" {
  expect parse(example.replace("\n", "\r")) == parse(example)
}

test "comments and line endings change no table, and no line's number" (seed: u64) {
  file = samples.random_file(seed)
  var rng = random.new(seed), text = ""
  lines = show(file).lines().map(line => Text(line))
  for line in lines {
    text.add("{line}{[" ", "#", " # table 2"][rng.below(3)]}{["\n", "\r\n", "\r"][rng.below(3)]}")
  }

  expect parse(text) == file
  expect problem("{text}axis") == "line {lines.size + 1}: expected a name"
}

// Axes' labels.

test "axes with the same name are told apart by labels" {
  file = parse("axis v 1 2 3\naxis v/2 1 3\ntable t over v/2 within 0\n5 6")
  expect show(file) == "axis v 1 2 3\naxis v/2 1 3\n\ntable t over v/2 within 0\n  5 6\n"
}

const bad_label = "a / only numbers the later axes of one name, in order, as in speed/2"

test "a name isn't cut at a /, and labels don't change places" {
  expect problem("axis x/c 0 0.5 1\ntable cp over x/c within 0.01\n1.00 -0.40 0.10\n")
    == "line 1: axis x/c: {bad_label}"

  flaps = "axis speed 10 20\naxis flap/2 0 30\naxis flap 0 15 30\n"
  expect problem("{flaps}table drag over flap within 1\n5 6 9\n")
    == "line 2: axis flap/2: {bad_label}"
}

test "axes are accepted just if unpack would print them as they were typed" (seed: u64) {
  var rng = random.new(seed), axes = List<Axis>(), typed = List<Text>()
  names: List<Name> = ["v", "w", "v2"]
  slips = ["", "/1", "/2", "/3", "/02", "/+2", "/2.0", "/", "/c", "/2/2", "//2"]
  for line in 1..=30 {
    name = names[rng.below(names.size)]
    axes.push(samples.axis(name, [1]))
    printed = show(TableFile { axes, tables: [] })
    right = printed.lines()[line - 1].trim_prefix("axis ").trim_suffix(" 1")
    label = if rng.chance(0.1) { "{name}{slips[rng.below(slips.size)]}" } else { Text(right) }
    text = (typed + [label]).map(each => "axis {each} 1\n").join("")

    if label != right {
      why = if typed.has(label) {
        "there's already an axis {label}"
      } else {
        "axis {label}: {bad_label}"
      }

      expect problem(text) == "line {line}: {why}"
      return
    }

    expect show(parse(text)) == text
    typed.push(label)
  }
}

// Rows and columns.

test "the first line that isn't one row is named" {
  lift = "axis speed 10 15 20\naxis flap 0 30\ntable lift over speed flap within 0.01\n"
  needs = "table lift needs 2 values on each line, one for each flap"
  expect problem("{lift}0.20 0.22 0.23\n0.61 0.64 0.66\n") == "line 4: {needs}, but has 3"
  expect problem("{lift}0.20 0.61\n0.22\n0.23 0.66\n") == "line 5: {needs}, but has 1"
  expect problem("{lift}0.20\n0.61\n0.22\n0.64\n0.23 0.66\n") == "line 4: {needs}, but has 1"
  expect problem("{lift}0.20 0.61\n0.22 0.64 0.23 0.66\n") == "line 5: {needs}, but has 4"

  drag = """
    axis speed 10 20
    axis flap 0 30
    axis alpha 0 4
    axis alpha/2 0 4 8
    table drag over speed flap alpha/2 within 1
    # speed 10
    1 2 3 # flap 0
    4 5 6

    # speed 20
    7 8
    9 10 11 12
    """
  expect problem(drag)
    == "line 11: table drag needs 3 values on each line, one for each alpha/2, but has 2"
}

test "a row's length is given in plain digits, and one is 1 value" {
  count = each(1, 1000)
  ticks = List.filled_by(count, i => "{i}").join(" ")
  values = if count == 1 { "1 value" } else { "1000 values" }
  expect problem("axis v 1 2\naxis w 0\naxis w/2 {ticks}\ntable t over v w/2 within 0\n5 6")
    == "line 5: table t needs {values} on each line, one for each w/2, but has 2"
}

// Splits a table's values into lines: as rows, as a column or at another width, with a few slips.
fn draw_lines(edit rng: Rng, values: [i32], row_size: Int) -> List<List<i32>> {
  widths = [1, row_size, row_size, 2 * row_size, rng.between(1, values.size)]
  (usual, slips) = (widths[rng.below(5)], [0.0, 0.1][rng.below(2)])
  var lines = List<List<i32>>(), at = 0
  while at < values.size {
    line = values[at..].first_items(if rng.chance(slips) { widths[rng.below(5)] } else { usual })
    lines.push(copy line)
    at += line.size
  }

  lines
}

test "a table of several axes is accepted just in rows or as a column" (seed: u64) {
  file = samples.random_file(seed)
  var rng = random.new(seed)
  for table in file.tables {
    alone = TableFile { axes: file.axes, tables: [table] }
    last_axis = file.axes[table.axes[table.axes.size - 1]]
    row_size = last_axis.ticks.size

    // The axes, a blank line and the heading are as they're shown.
    var text = show(alone).lines()[..file.axes.size + 2].join("\n") + "\n"
    var first_misfit: Int? = none
    lines = draw_lines(edit rng, table.values, row_size)
    for line in lines {
      text.add(["", "", "\n", " # 1 2\n"][rng.below(4)])
      text.add(line.map(value => numbers.show(value, table.places)).join(" "))
      text.add(["\n", " # 3\n"][rng.below(2)])
      if line.size != row_size and first_misfit is none { first_misfit = text.count("\n") }
    }

    if table.axes.size > 1 and lines.size < table.values.size and first_misfit is some(number) {
      expect problem(text).starts_with("line {number}: table {table.name} needs {row_size} value")
    } else {
      expect parse(text) == alone
    }
  }
}

test "rows are never read along an axis of another length" (seed: u64) {
  file = samples.random_file(seed)
  for table in file.tables {
    text = show(TableFile { axes: file.axes, tables: [table] })
    names = table.axes.map(at => Text(file.axes[at].name))
    sizes = table.axes.map(at => file.axes[at].ticks.size)
    last = sizes.size - 1
    if sizes[last] == 1 { continue }  // Its rows make a column.

    for other in 0..last {
      var swapped = copy names
      swapped.swap(other, last)
      mistaken = text.replace("over {names.join(" ")}", "over {swapped.join(" ")}")
      if sizes[other] != sizes[last] { expect parse(mistaken) fails Mistake { .. } }
    }
  }
}

// The wording of mistakes, and their order.

test "a mistake is named, with its line" {
  expect problem("1 2") == "line 1: expected an axis or a table"
  expect problem("thinned\n1") == "line 1: expected an axis or a table"
  expect problem("axis") == "line 1: expected a name"
  expect problem("axis /2 1") == "line 1: a name has 1 to 255 printable bytes, and no /"
  expect problem("axis v") == "line 1: axis v has no values"
  expect problem("axis v 1\naxis v 2") == "line 2: there's already an axis v"
  expect problem("axis v 1\n1.0") == "line 2: 1.0 isn't above the value before it"
  expect problem("axis v 0.5 300000000")
    == "line 1: 300000000 doesn't fit in 32 bits with 1 decimal place"

  start = "axis v 1 2\ntable t over"
  expect problem("{start} v") == "line 2: expected: table NAME over AXIS... within TOLERANCE"
  expect problem("{start} w within 1") == "line 2: there's no axis w above"
  expect problem("{start} v within -0.1") == "line 2: a tolerance is from 0 to 429496729.5"
  expect problem("{start} v within 1\n1 2 3") == "line 2: table t needs 2 values, but has 3"
  expect problem("{start} v within 1\n1 2!")
    == "line 3: 2! isn't a number of up to 9 decimal places that fits in 32 bits"
}

test "a stray ! is explained, and a doubled one is quoted" {
  expect problem("axis speed 10 15 ! 20\n")
    == "line 1: a ! goes straight after its value, with no space"
  expect problem("axis speed 10 15\n! 20\n")
    == "line 2: a ! goes straight after its value, with no space"
  expect problem("axis speed 10 15!! 20\n")
    == "line 1: 15!! isn't a number of up to 9 decimal places that fits in 32 bits"
}

test "a bad word is quoted as it was written, wherever a number belongs" {
  word = each("", "!", "15", "x", "1,5", "1e-10", "1e30") + each("", "!", "!!", "!5")
  if word is "" | "!" | "15" | "15!" { return }

  table = "axis v 1 2\ntable t over v within"
  start = each("\n\naxis v 10", "axis v\n10\n", "\n{table}", "{table} 1\n5")
  expect problem("{start} {word}")
    == "line 3: {word} isn't a number of up to 9 decimal places that fits in 32 bits"
}

test "an essential value that's too large or too small is quoted with its !" {
  expect problem("axis v 3000000000!")
    == "line 1: 3000000000! doesn't fit in 32 bits with 0 decimal places"
  expect problem("axis v 2 1!") == "line 1: 1! isn't above the value before it"
}

test "an axis's label is judged before its values, and its name before its number" {
  expect problem("axis v 1\naxis v x") == "line 2: there's already an axis v"
  expect problem("axis /3 x") == "line 1: a name has 1 to 255 printable bytes, and no /"
  expect problem("axis v/2 {each("", "x", "2 1")}") == "line 1: axis v/2: {bad_label}"
}

test "a table's heading is judged before its numbers, and its repeated name last" {
  start = "axis v 1 2\ntable t over v within 1\n1 2\ntable"
  not_a_number = "isn't a number of up to 9 decimal places that fits in 32 bits"
  expect problem("{start} a/b over within x")
    == "line 4: expected: table NAME over AXIS... within TOLERANCE"
  expect problem("{start} a/b over w within x")
    == "line 4: a name has 1 to 255 printable bytes, and no /"
  expect problem("{start} t over w within x") == "line 4: there's no axis w above"
  expect problem("{start} t over v v within x\ny") == "line 4: x {not_a_number}"
  expect problem("{start} t over v v within -1\ny") == "line 5: y {not_a_number}"
  expect problem("{start} t over v v within -1\n3000000000")
    == "line 4: a tolerance is from 0 to 4294967295"
  expect problem("{start} t over v within 1\n1") == "line 4: table t needs 2 values, but has 1"
  expect problem("{start} t over v within 1\n1 2")
    == "line 4: table t has the same name as an earlier one"
}

test "a wrong row is reported after a bad number or heading, and before a wrong count" {
  start = "axis v 1 2\naxis w 1 2\ntable t over v"
  expect problem("{start} w within 1\n1 2 3\nx")
    == "line 5: x isn't a number of up to 9 decimal places that fits in 32 bits"
  expect problem("{start} w within 1\n1 2 3\n3000000000")
    == "line 5: 3000000000 doesn't fit in 32 bits with 0 decimal places"
  expect problem("{start} v within 1\n1 2 3\n4")
    == "line 3: table t has two axes with the same name"
  expect problem("{start} w within 1\n1 2\n3")
    == "line 5: table t needs 2 values on each line, one for each w, but has 1"
  expect problem("{start} w within 1\n1 2") == "line 3: table t needs 4 values, but has 2"
  expect problem("{start} w within 1\n1\n2\n3") == "line 3: table t needs 4 values, but has 3"
  expect problem("{start} w within 1") == "line 3: table t needs 4 values, but has 0"
}

test "two lists of one name in a heading are reported before a wrong row" {
  axes = "axis speed 10 20\naxis speed/2 10 15 20\n"
  expect problem("{axes}table lift over speed speed/2 within 1\n1 2\n3 4 5 6\n")
    == "line 3: table lift has two axes with the same name"
}
