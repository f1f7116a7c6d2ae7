import ./samples { axis }

fn zeros(name: Name, axes: List<Size>, count: Size) -> Table {
  Table { name, places: 0, tolerance: 0, axes, values: List.filled(count, i32(0)) }
}

test "a name is one printable word" {
  expect is_name(each("lift", "C_L.2", "α", "x".repeat(255)))
  expect not is_name(each("", "a b", "a/b", "a#b", "a\n", "\u{1b}[0m", "x".repeat(256)))
}

test "an axis has at least one value, and they rise" {
  expect is_rising([Tick { value: 1 }])
  expect not is_rising([])
  expect not is_rising([Tick { value: 1 }, Tick { value: each(0, 1) }])
}

test "a table has to fit its file" {
  var builder = Builder.new()
  speed = builder.add_axis(axis("speed", [1, 2, 3]))
  flap = builder.add_axis(axis("flap", [0, 5]))
  other_speed = builder.add_axis(axis("speed", [1, 3]))
  builder.add_table(zeros("lift", [speed, flap], 6))

  expect builder.add_table(zeros("lift", [flap], 2)) fails :repeated_name
  expect builder.add_table(zeros("drag", [], 1)) fails :bad_axis_count
  expect builder.add_table(zeros("drag", [3], 1)) fails :unknown_axis
  expect builder.add_table(zeros("drag", [speed, other_speed], 6)) fails :repeated_axis
  expect builder.add_table(zeros("drag", [speed], 4)) fails :wrong_value_count(3, 4)
  expect builder.finish(false).tables.size == 1
}

test "a grid too large to count is refused" {
  var builder = Builder.new(), used = List<Size>()
  for i in 0..64 { used.push(builder.add_axis(axis("x{i}", [0, 1]))) }
  expect builder.measure(used) fails :too_many_points
}

test "no file can hold a table that doesn't fit its axes" {
  axes = [axis("speed", [1, 2, 3]), axis("flap", [0, 5])]
  expect fits(zeros("lift", [1, 0], 6), axes)
  expect not fits(zeros("lift", [1, 0], each(0, 5, 7)), axes)
  expect not fits(zeros("lift", [2], 2), axes)
  expect not fits(zeros("lift", [], 1), axes)
}
