import ./text_form

fn check_texts(original: Str, thinned: Str) -> List<List<Int>> {
  check(text_form.parse(original), text_form.parse(thinned))
}

const bent = "axis v 0 1 3\ntable t over v within 1\n0 2 3"

// Checks the removal of the middle line from a table with these three values.
fn check_ends(first: Int, middle: Int, last: Int) -> List<List<Int>> {
  heading = "table t over v within 1\n"
  check_texts(
    "axis v 0 1 3\n{heading}{first} {middle} {last}",
    "axis v 0 3\n{heading}{first} {last}",
  )
}

test "an error may reach the tolerance, but not pass it" {
  expect check_ends(0, 2, 3) == [[0, -1000, 0]]
  expect check_ends(0, 0, 3) == [[0, 1000, 0]]
  expect check_ends(0, 2, 4) == [[0, -667, 0]]
  expect check_ends(0, 2, 2) fails Broken.tolerance(0)
  expect check_ends(0, 0, 4) fails Broken.tolerance(0)
}

test "a kept value can't change, even within its tolerance" {
  values = each("0 4", "1 3", "0 2", "2 3")
  expect check_texts(bent, "axis v 0 3\ntable t over v within 1\n{values}") fails Broken.kept_value(
    0
  )
}

test "an axis can't gain a value or an essential mark" {
  ticks = each("0 2 3", "0 1! 3")
  expect check_texts(bent, "axis v {ticks}\ntable t over v within 1\n0 2 3") fails Broken.axis(0)
}

test "an error far too small for a float is still an error" {
  // At the second point of all five axes, the corner's 1 has a weight of 2^-155.
  names = ["a", "b", "c", "d", "e"]
  heading = "table t over a b c d e within 0\n"
  original = names.map(name => "axis {name} -1 0 2147483647\n").join("") + heading
  thinned = names.map(name => "axis {name} -1 2147483647\n").join("") + heading
  before = text_form.parse(original + "0 ".repeat(242) + "1")
  after = text_form.parse(thinned + "0 ".repeat(31) + "1")
  expect error_at(grid_of(before, 0), grid_of(after, 0), 121) == 1
  expect check(before, after) fails :tolerance(0)
}

test "an axis has to keep its meaning, its ends and its essential values" {
  table = "table t over v within 9\n"
  original = "axis v 0 1! 2 3\n{table}0 0 0 0"
  expect check_texts(original, "axis v 0 1! 3\n{table}0 0 0") == [[0, 0, 0, 0]]

  values = each("0 2 3", "0 1 3", "0 1! 2", "1! 2 3", "0.0 0.1! 0.3")
  expect check_texts(original, "axis v {values}\n{table}0 0 0") fails Broken.axis(0)
}

test "no table may be lost, renamed or given another tolerance or scale" {
  expect check_texts(bent, "axis v 0 1 3") fails Broken.table_count

  table =
    each("u over v within 1\n0 2 3", "t over v within 2\n0 2 3", "t over v within .1\n0 .2 .3")
  expect check_texts(bent, "axis v 0 1 3\ntable {table}") fails Broken.heading(0)
}
