import ./text_form

fn check_texts(original: Str, thinned: Str) -> List<List<Int>> {
  check(text_form.parse(original), text_form.parse("thinned\n{thinned}"))
}

const bent = "axis v 0 1 3\ntable t over v within 1\n0 2 3"

// Checks the removal of the middle line from a table with these three values.
fn check_ends(first: Int, middle: Int, last: Int) -> List<List<Int>> {
  heading = "table t over v within 1\n"
  check_texts(
    "axis v 0 1 3\n{heading}{first} {middle} {last}",
    "axis v 0 3\n{heading}{first} {last}",
  )
}

test "an error may reach the tolerance, but not pass it" {
  expect check_ends(0, 2, 3) == [[0, -1000, 0]]
  expect check_ends(0, 0, 3) == [[0, 1000, 0]]
  expect check_ends(0, 2, 4) == [[0, -667, 0]]
  expect check_ends(0, 2, 2) fails Broken.tolerance(0)
  expect check_ends(0, 0, 4) fails Broken.tolerance(0)
}

test "a kept value can't change, even within its tolerance" {
  values = each("0 4", "1 3", "0 2", "2 3")
  expect check_texts(bent, "axis v 0 3\ntable t over v within 1\n{values}") fails Broken.kept_value(
    0
  )
}

test "an axis can't gain a value or an essential mark" {
  ticks = each("0 2 3", "0 1! 3")
  expect check_texts(bent, "axis v {ticks}\ntable t over v within 1\n0 2 3") fails Broken.axis(0)
}

test "an error far too small for a float is still an error" {
  // At the second point of all five axes, the corner's 1 has a weight of 2^-155.
  names = ["a", "b", "c", "d", "e"]
  heading = "table t over a b c d e within 0\n"
  original = names.map(name => "axis {name} -1 0 2147483647\n").join("") + heading
  thinned = names.map(name => "axis {name} -1 2147483647\n").join("") + heading
  before = text_form.parse(original + "0\n".repeat(242) + "1")
  after = text_form.parse(thinned + "0\n".repeat(31) + "1")
  expect error_at(grid_of(before, 0), grid_of(after, 0), 121) == 1
  expect check(before, after) fails :tolerance(0)
}

test "an axis has to keep its meaning, its ends and its essential values" {
  table = "table t over v within 9\n"
  original = "axis v 0 1! 2 3\n{table}0 0 0 0"
  expect check_texts(original, "axis v 0 1! 3\n{table}0 0 0") == [[0, 0, 0, 0]]

  values = each("0 2 3", "0 1 3", "0 1! 2", "1! 2 3", "0.0 0.1! 0.3")
  expect check_texts(original, "axis v {values}\n{table}0 0 0") fails Broken.axis(0)
}

test "no table may be lost, renamed or given another tolerance or scale" {
  expect check_texts(bent, "axis v 0 1 3") fails Broken.table_count

  table =
    each("u over v within 1\n0 2 3", "t over v within 2\n0 2 3", "t over v within .1\n0 .2 .3")
  expect check_texts(bent, "axis v 0 1 3\ntable {table}") fails Broken.heading(0)
}

test "the new file has to have the thinned mark" {
  expect check_texts(bent, bent) == [[0, 0, 0]]
  expect check(text_form.parse(bent), text_form.parse(bent)) fails Broken.unmarked
}

// A table of zeros, over an axis that has this many values.
fn flat(name: Str, axis: Str, count: Int) -> Text {
  "table {name} over {axis} within 0\n{"0 ".repeat(count)}\n"
}

test "the new file may be as large as the original, but no larger" {
  // A list of two values takes 16 bytes, and each value that b gives up saves 4.
  count = each(5, 6)
  start = "axis v {List.filled_by(count - 1, i => "{i}").join(" ")} 9\n"
  original = start + flat("a", "v", count) + flat("b", "v", count)
  thinned = start + "axis v/2 0 9\n" + flat("a", "v", count) + flat("b", "v/2", 2)
  if count == 6 {
    expect check_texts(original, thinned) succeeds
  } else {
    expect check_texts(original, thinned) fails Broken.larger
  }
}

test "an axis that no table uses can't be changed, lost or added" {
  original = "axis v 0 1 2 3 4 5 6\naxis spare 1 2 3\n" + flat("a", "v", 7)
  start = "axis v 0 6\n" + flat("a", "v", 2)
  expect check_texts(original, start + "axis spare 1 2 3") succeeds

  rest = each("", "axis spare 1 3", "axis spare 1 2 3\naxis v/2 0 6")
  expect check_texts(original, start + rest) fails Broken.lists
}

test "tables that began on different axes can't share a list, even if those are alike" {
  ticks = "0 1 2 3 4 5 6"
  original = "axis v {ticks}\naxis v/2 {ticks}\n"
    + flat("a", "v", 7)
    + flat("b", "v/2", 7)
    + flat("c", "v", 7)
    + flat("d", "v/2", 7)
  start = "axis v 0 6\naxis v/2 0 6\naxis v/3 0 6\n" + flat("a", "v", 2) + flat("b", "v/2", 2)
  expect check_texts(original, start + flat("c", "v/3", 2) + flat("d", "v/2", 2)) succeeds
  expect check_texts(
    original,
    start + flat("c", "v/3", 2) + flat("d", each("v", "v/3"), 2),
  ) fails Broken.lists
}
