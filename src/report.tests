import big { Integer }
import ./plain
import ./samples
import ./thin

test "shared axes and exact tables are described" {
  text = "axis x 0 1 2\ntable a over x within 0\n1 2 3\ntable b over x within 0.1\n0 0.1 0.1"
  original = text_form.parse(text)
  thinned = thin.thin(original)
  expected = """

    a: 2 of 3 values kept, tolerance 0
      x  2 of 3 kept  shared by 2 tables
      No errors: every original value is met exactly.

    b: 2 of 3 values kept, tolerance 0.1
      x  2 of 3 kept  shared by 2 tables
      Worst errors:
        x  original     new    error  of tolerance
        1       0.1  0.0500  -0.0500           50%

    """
  expect details(original, thinned, audit.check(original, thinned), 3) == expected
}

test "the printed points and errors are the plain version's worst" (seed: u64) {
  original = samples.random_file(seed)
  thinned = thin.thin(original)
  table = original.tables[0]

  var rows = List<(Integer, Integer, Text)>()
  for index, point in plain.points(original, table) {
    (numerator, denominator) = plain.value_at(thinned, thinned.tables[0], point)
    difference = numerator.sub(denominator.mul_int(table.values[index]))
    error = difference.mul_int(1000).div_rounded(denominator, :up)?.to_int() else panic("it fits")
    place =
      List.filled_by(point.size, d => numbers.show(point[d], original.axes[table.axes[d]].places))
    value = numbers.show(table.values[index], table.places)
    new_value = numbers.show(Int(table.values[index]) * 1000 + error, table.places + 3)
    if error != 0 {
      rows.push((difference.abs(), denominator, "{place.join(" ")} {value} {new_value} "))
    }
  }

  rows.sort_with((a, b) => a.0.mul(b.1).compare(b.0.mul(a.1)) > 0)
  report = details(original, thinned, audit.check(original, thinned), 4)
  printed = report.cut_text("\n\n").0.lines().filter(line => line.ends_with("%"))
  expect printed.size == min(rows.size, 4)
  for i, line in printed { expect line.words().list().join(" ").starts_with(rows[i].2) }
}
