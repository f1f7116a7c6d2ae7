import random
import ./samples

const example = """
  # Run 12
  axis speed 10 12.5!
    20  # the tunnel's limit
  axis flap -5 30

  table lift over speed flap within 0.01
    0.2 0.615
    0.22 0.64 -1 2
  """

fn problem(text: Str) -> Text {
  _ = parse(text) catch e { return "{e}" }
  "none"
}

test "each axis and table gets the most places that its numbers have" {
  speed = Axis { ..samples.axis("speed", [100, 125, 200], essential: [125]), places: 1 }
  values: List<i32> = [200, 615, 220, 640, -1000, 2000]
  lift = Table { name: "lift", places: 3, tolerance: 10, axes: [0, 1], values }
  expected = TableFile { axes: [speed, samples.axis("flap", [-5, 30])], tables: [lift] }
  expect parse(example) == expected
  expect parse("\u{feff}" + example.replace("\n", "\r\n")) == expected
}

test "a comment ends with its line, even if that's a lone carriage return" {
  expect parse(example.replace("\n", "\r")) == parse(example)
}

test "large numbers may be written with exponents" {
  expect parse("axis re 1.0000e+05 3.0000e+05\ntable p over re within 1e1\n1.013250e+05 9.9E4")
    == parse("axis re 100000 300000\ntable p over re within 10\n101325.0 99000")
}

test "axes with the same name are told apart by labels" {
  file = parse("axis v 1 2 3\naxis v/coarse 1 3\ntable t over v/coarse within 0\n5 6")
  expect show(file) == "axis v 1 2 3\naxis v/2 1 3\n\ntable t over v/2 within 0\n  5 6\n"
}

test "what's shown reads back the same" (seed: u64, is_thinned: Bool) {
  file = TableFile { ..samples.random_file(seed), is_thinned }
  expect parse(show(file)) == file
}

test "comments and line endings change no table, and no line's number" (seed: u64) {
  file = samples.random_file(seed)
  var rng = random.new(seed), text = ""
  lines = show(file).lines().map(line => Text(line))
  for line in lines {
    text.add("{line}{[" ", "#", " # table 2"][rng.below(3)]}{["\n", "\r\n", "\r"][rng.below(3)]}")
  }

  expect parse(text) == file
  expect problem("{text}axis") == "line {lines.size + 1}: expected a name"
}

test "a mistake is named, with its line" {
  expect problem("1 2") == "line 1: expected an axis or a table"
  expect problem("thinned\n1") == "line 1: expected an axis or a table"
  expect problem("axis") == "line 1: expected a name"
  expect problem("axis /2 1") == "line 1: a name has 1 to 255 printable bytes, and no /"
  expect problem("axis v") == "line 1: axis v has no values"
  expect problem("axis v 1\naxis v 2") == "line 2: there's already an axis v"
  expect problem("axis v 1\n1.0") == "line 2: 1.0 isn't above the value before it"
  expect problem("axis v 0.5 300000000")
    == "line 1: 300000000 doesn't fit in 32 bits with 1 decimal place"

  start = "axis v 1 2\ntable t over"
  expect problem("{start} v") == "line 2: expected: table NAME over AXIS... within TOLERANCE"
  expect problem("{start} w within 1") == "line 2: there's no axis w above"
  expect problem("{start} v within -0.1") == "line 2: a tolerance is from 0 to 429496729.5"
  expect problem("{start} v within 1\n1 2 3") == "line 2: table t needs 2 values, but has 3"
  expect problem("{start} v within 1\n1 2!")
    == "line 3: 2! isn't a number of up to 9 decimal places that fits in 32 bits"
}
