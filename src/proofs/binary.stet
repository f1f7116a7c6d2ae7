// Why values load as the layout says, and why the sizes that are weighed are the layout's.
part of binary

proof fn loads_are_words(bytes: [u8], values: [i32]) {
  require bytes.size == 4 * values.size
  require every i, value in values { value == i32.wrap(bytes.load_le32(4 * i)) }
  claim bytes == layout.value_bytes(values)

  if values.last() is some(last) {
    end = bytes.size - 4
    loads_are_words(bytes[..end], values[..values.size - 1])
  }
}

proof fn four_bytes_for_each_value(values: [i32]) {
  claim layout.value_bytes(values).size == 4 * values.size

  if values.size > 0 { four_bytes_for_each_value(values[..values.size - 1]) }
}

proof fn four_bytes_for_each_position(used: [Size]) {
  claim used.flat_map(at => layout.word(at)).size == 4 * used.size

  if used.size > 0 { four_bytes_for_each_position(used[..used.size - 1]) }
}

proof fn axes_add_up(axes: [Axis]) {
  claim axes.flat_map(layout.axis_bytes).size
    == axes.sum(axis => axis_size(axis.name, axis.ticks.size))

  if axes.last() is some(last) {
    axes_add_up(axes[..axes.size - 1])
    four_bytes_for_each_value(last.ticks.map(tick => tick.value))
  }
}

proof fn tables_add_up(all: [Table]) {
  claim all.flat_map(layout.table_bytes).size == all.sum(table => table_size(table))

  if all.size > 0 { tables_add_up(all[..all.size - 1]) }
}
