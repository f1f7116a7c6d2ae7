import big { Integer }
import ./levels { Level }
import ./plain
import ./samples
import ./thin

test "shared axes and exact tables are described" {
  text = "axis x 0 1 2\ntable a over x within 0\n1 2 3\ntable b over x within 0.1\n0 0.1 0.1"
  original = text_form.parse(text)
  thinned = thin.thin(original)
  expected = """

    a: 2 of 3 values kept, tolerance 0
      x  2 of 3 kept  shared by 2 tables
      No errors: every original value is met exactly.

    b: 2 of 3 values kept, tolerance 0.1
      x  2 of 3 kept  shared by 2 tables
      Worst errors:
        x  original     new    error  of tolerance
        1       0.1  0.0500  -0.0500           50%

    """
  expect sections(original, thinned, audit.check(original, thinned), 3).join("") == expected
}

// Returns the cells of every row that a table's list could have, with the worst first.
fn plain_rows(original: TableFile, thinned: TableFile, at: Size) -> List<Text> {
  table = original.tables[at]
  tolerance = thinned.tables[at].tolerance
  var rows = List<(Integer, Integer, Text)>()
  for index, point in plain.points(original, table) {
    (numerator, denominator) = plain.value_at(thinned, thinned.tables[at], point)
    difference = numerator.sub(denominator.mul_int(table.values[index]))
    if difference.is_zero() { continue }

    error = rounded_up(difference.mul_int(1000), denominator)
    percent = rounded_up(difference.abs().mul_int(100), denominator.mul_int(tolerance))
    place =
      List.filled_by(point.size, d => numbers.show(point[d], original.axes[table.axes[d]].places))
    value = numbers.show(table.values[index], table.places)
    new_value = numbers.show(Int(table.values[index]) * 1000 + error, table.places + 3)
    signed = "{if error < 0 { "-" } else { "+" }}{numbers.show(error.abs(), table.places + 3)}"
    row = "{place.join(" ")} {value} {new_value} {signed} {percent}%"
    rows.push((difference.abs(), denominator, row))
  }

  rows.sort_with((a, b) => a.0.mul(b.1).compare(b.0.mul(a.1)) > 0)
  rows.map(row => row.2)
}

fn rounded_up(top: Integer, bottom: Integer) -> Int {
  top.div_rounded(bottom, :up)?.to_int() else panic("it fits")
}

test "the printed points and errors are the plain version's worst" (seed: u64) {
  original = samples.random_file(seed)
  expect_plain_rows(original, original)
}

test "at any level, the printed points and errors are the plain version's worst" (
  seed: u64,
  level: Level,
) {
  original = samples.random_file(seed)
  expect_plain_rows(original, levels.apply(original, level, ["t1"]))
}

fn expect_plain_rows(original: TableFile, scaled: TableFile) {
  thinned = thin.thin(scaled)
  errors = audit.check(scaled, thinned)
  for at, table in original.tables {
    rows = plain_rows(original, thinned, at)
    names = table.axes.map(axis => Text(original.axes[axis].name)).join(" ")
    for count in [1, 4, 1000] {
      section = sections(original, thinned, errors, count)[at]
      if rows.is_empty() {
        expect section.ends_with("  No errors: every original value is met exactly.\n")
      } else {
        listed = section.cut_text("Worst errors:\n").1 else ""
        printed = listed.lines().map(line => line.words().list().join(" "))
        expect printed[0] == "{names} original new error of tolerance"
        expect printed[1..] == rows.first_items(count)
      }
    }
  }
}

// Returns each table's section at a level, with no list of errors.
fn sections_at(original: TableFile, level: Level) -> List<Text> {
  scaled = levels.apply(original, level, [])
  thinned = thin.thin(scaled)
  sections(original, thinned, audit.check(scaled, thinned), 0)
}

test "a heading says how the tolerance changed, and only a loosened table has a count" {
  file = text_form.parse("axis x 0 1 2\ntable t over x within 0.4\n1 2 3")
  (start, axes) = ("\nt: 2 of 3 values kept, tolerance", "  x  2 of 3 kept  its own axis\n")
  expect sections_at(file, 0) == ["{start} 0.1, tightened from 0.4\n{axes}"]
  expect sections_at(file, 99) == ["{start} 0.3, tightened from 0.4\n{axes}"]
  expect sections_at(file, 124) == ["{start} 0.4\n{axes}"]
  expect sections_at(file, 125)
    == ["{start} 0.5, loosened from 0.4\n{axes}  Over the original tolerance: 0 of 3 points\n"]
}

test "an error that equals the original tolerance isn't counted, but one just over it is" {
  // The errors at 1 and 2 are 1 + last / 1,000,000 and -1 + 2 * last / 1,000,000.
  (last, count) = each((0, 0), (1, 1), (-1, 1))
  file = text_form.parse("axis x 0 1 2 1000000\ntable t over x within 1\n0 -1 1 {last}")
  expect sections_at(file, 200)[0].ends_with("original tolerance: {count} of 4 points\n")
}
