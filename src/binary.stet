// The binary table file. Numbers are little-endian, and there's no padding.
//
//   file       the header, the axes, the tables, and a u32 CRC-32 of everything before it
//   header     the signature, u32 axis count, u32 table count
//   signature  "AERO", u8 version (1), u8 thinned (0 or 1)
//   axis       name, u8 decimal places, u32 value count, an i32 for each value, and then a bit for
//              each value that's set if it's essential, lowest bit first and padded to a byte with
//              zeros
//   table      name, u8 decimal places, u32 tolerance, u8 axis count, a u32 position for each axis,
//              and an i32 for each grid point, with the last axis changing fastest
//   name       u8 size, and that many bytes of UTF-8
part proofs/binary

import crc
import cursor { Cursor }
import ./layout
import ./tables { Axis, Builder, Misfit, Name, Places, Table, TableFile, Tick }

const magic = "AERO"
const version = 1
pub const value_size = 4
pub const signature_size = 6

pub data Damaged { offset: Size, problem: Text }

Damaged is Shown {
  fn text(self) -> Text { "at byte {@offset}: {@problem}" }
}

// Returns how many bytes an axis with this name and this many values takes.
pub fn axis_size(name: Name, count: Size) -> Int {
  6 + name.size + value_size * count + count.ceil_div(8)
}

fn table_size(table: Table) -> Int {
  claim result == layout.table_bytes(table).size

  proof four_bytes_for_each_position(table.axes)
  proof four_bytes_for_each_value(table.values)
  7 + table.name.size + 4 * table.axes.size + value_size * table.values.size
}

pub fn file_size(file: TableFile) -> Int {
  claim result == layout.file_bytes(file).size

  proof axes_add_up(file.axes)
  proof tables_add_up(file.tables)
  axes = file.axes.sum(axis => axis_size(axis.name, axis.ticks.size))
  18 + axes + file.tables.sum(table => table_size(table))
}

pub fn encode(file: TableFile) -> List<u8> {
  claim result == layout.file_bytes(file)

  // The sizes that thinning weighs are the real ones.
  claim result.size == file_size(file)

  var out = copy magic.bytes
  out.extend([u8(version), u8(file.is_thinned)])
  out.put_le32(u32(file.axes.size))
  out.put_le32(u32(file.tables.size))
  spec header = layout.header_bytes(file.is_thinned, file.axes.size, file.tables.size)
  for at, axis in file.axes {
    invariant out == header + file.axes[..at].flat_map(layout.axis_bytes)

    put_axis(edit out, axis)
  }

  for at, table in file.tables {
    invariant out
      == header
        + file.axes.flat_map(layout.axis_bytes)
        + file.tables[..at].flat_map(layout.table_bytes)

    put_table(edit out, table)
  }

  out.put_le32(crc.crc32(0, out))
  out
}

fn put_axis(edit out: List<u8>, axis: Axis) {
  claim out == old out + layout.axis_bytes(axis)

  put_name(edit out, axis.name)
  out.push(u8(axis.places))
  out.put_le32(u32(axis.ticks.size))
  put_values(edit out, axis.ticks.map(tick => tick.value))
  out.extend(marks_of(axis.ticks))
}

fn marks_of(ticks: [Tick]) -> List<u8> {
  claim result == layout.mark_bytes(ticks)

  List.filled_by(ticks.size.ceil_div(8), at => {
    var marks: u8 = 0
    for bit in 0..8 {
      if ticks.get(8 * at + bit) is some(tick) and tick.is_essential { marks |= u8(1) << bit }
    }

    marks
  })
}

fn put_table(edit out: List<u8>, table: Table) {
  claim out == old out + layout.table_bytes(table)

  put_name(edit out, table.name)
  out.push(u8(table.places))
  out.put_le32(table.tolerance)
  put_positions(edit out, table.axes)
  put_values(edit out, table.values)
}

fn put_positions(edit out: List<u8>, positions: [Size]) {
  claim out == old out + layout.position_bytes(positions)

  out.push(u8(positions.size))
  for done, at in positions {
    invariant out
      == old out
        + [layout.byte(positions.size)]
        + positions[..done].flat_map(each => layout.word(each))

    out.put_le32(u32(at))
  }
}

fn put_values(edit out: List<u8>, values: [i32]) {
  claim out == old out + layout.value_bytes(values)

  for value in values { out.put_le32(u32.wrap(value)) }
}

fn put_name(edit out: List<u8>, name: Name) {
  claim out == old out + layout.name_bytes(name)

  out.push(u8(name.size))
  out.extend(name)
}

// Whether these bytes begin as a table file does that has, or hasn't, been thinned.
pub fn has_signature(bytes: [u8], is_thinned: Bool) -> Bool {
  claim result == layout.has_signature(bytes, is_thinned)

  bytes.starts_with(magic.bytes + [u8(version), u8(is_thinned)])
}

pub fn decode(bytes: [u8]) -> TableFile fails Damaged {
  claim if succeeds { bytes == layout.file_bytes(result) }

  if not bytes.starts_with(magic) { fail damaged(0, "this isn't a binary table file") }
  read_file(bytes) catch cursor.Error(e) { fail damaged(e.offset, "the file ends too soon") }
}

fn read_file(bytes: [u8]) -> TableFile {
  proved require bytes.starts_with(magic)
  claim if succeeds { bytes == layout.file_bytes(result) }

  var input = cursor.new(bytes), builder = Builder.new()
  _ = input.bytes(magic.size)
  if input.u8() != version { fail damaged(4, "only version {version} can be read") }
  thinned = input.u8()
  if thinned > 1 { fail damaged(5, "the thinned flag isn't 0 or 1") }
  axis_count = read_word(edit input)
  table_count = read_word(edit input)
  spec header = layout.header_bytes(thinned == 1, axis_count, table_count)
  prove bytes == header + input.rest

  read_axes(edit input, edit builder, axis_count)
  read_tables(edit input, edit builder, table_count)

  end = input.position()
  spec body =
    header + builder.axes.flat_map(layout.axis_bytes) + builder.tables.flat_map(layout.table_bytes)
  prove bytes[..end] == body
  if read_word(edit input) != crc.crc32(0, bytes[..end]) {
    fail damaged(end, "the checksum doesn't match")
  }

  if not input.is_at_end() {
    fail damaged(input.position(), "there's data after the checksum")
  }

  builder.finish(thinned == 1)
}

fn read_axes(edit input: Cursor, edit builder: Builder, count: u32) {
  proved require builder.axes.is_empty()
  claim builder.tables == old builder.tables
  claim if succeeds {
    builder.axes.size == count
      and old input.rest == builder.axes.flat_map(layout.axis_bytes) + input.rest
  }

  for done in 0..count {
    invariant builder.axes.size == done

    _ = builder.add_axis(read_axis(edit input))
  }
}

fn read_tables(edit input: Cursor, edit builder: Builder, count: u32) {
  proved require builder.tables.is_empty()
  claim builder.axes == old builder.axes
  claim if succeeds {
    builder.tables.size == count
      and old input.rest == builder.tables.flat_map(layout.table_bytes) + input.rest
  }

  for done in 0..count {
    invariant builder.tables.size == done

    read_table(edit input, edit builder)
  }
}

fn read_axis(edit input: Cursor) -> Axis {
  claim if succeeds { old input.rest == layout.axis_bytes(result) + input.rest }

  start = input.position()
  name = read_name(edit input)
  places = read_places(edit input)
  count = read_word(edit input)
  values = read_values(edit input, count)
  marks = input.bytes(values.size.ceil_div(8))
  ticks = List.filled_by(values.size, i => Tick {
    value: values[i],
    is_essential: (marks[i / 8] >> (i % 8)) & 1 == 1,
  })

  if not tables.is_rising(ticks) { fail damaged(start, "axis {name} is empty, or doesn't rise") }
  if marks != marks_of(ticks) {
    fail damaged(start, "axis {name} marks a value that it doesn't have")
  }

  Axis { name, places, ticks }
}

fn read_table(edit input: Cursor, edit builder: Builder) {
  claim builder.axes == old builder.axes
  claim if succeeds {
    builder.tables.last() is some(table)
      and builder.tables == old builder.tables + [table]
      and old input.rest == layout.table_bytes(table) + input.rest
  }

  start = input.position()
  name = read_name(edit input)
  places = read_places(edit input)
  tolerance = read_word(edit input)
  axes = read_positions(edit input)

  {
    values = read_values(edit input, builder.measure(axes).value_count)
    builder.add_table(Table { name, places, tolerance, axes, values })
  } catch Misfit(misfit) {
    fail damaged(start, "table {name} {misfit}")
  }
}

fn read_positions(edit input: Cursor) -> List<Size> {
  claim if succeeds { old input.rest == layout.position_bytes(result) + input.rest }

  count = input.u8()
  var positions = List<Size>()
  for done in 0..count {
    invariant positions.size == done
    invariant old input.rest == [count] + positions.flat_map(at => layout.word(at)) + input.rest

    positions.push(read_word(edit input))
  }

  positions
}

fn read_name(edit input: Cursor) -> Name {
  claim if succeeds { old input.rest == layout.name_bytes(result) + input.rest }

  start = input.position()
  text = input.bytes(input.u8()).utf8() else fail damaged(start, "a name isn't UTF-8")
  Name.of(text) else fail damaged(start, "a name isn't one word without / or #")
}

fn read_places(edit input: Cursor) -> Places {
  claim if succeeds { old input.rest == [layout.byte(result)] + input.rest }

  start = input.position()
  Places.of(input.u8()) else fail damaged(start, "more than {tables.max_places} decimal places")
}

fn read_word(edit input: Cursor) -> u32 {
  claim if succeeds { old input.rest == layout.word(result) + input.rest }

  input.le32()
}

// The bytes are found before any memory is taken, so a false count costs nothing.
fn read_values(edit input: Cursor, count: Size) -> List<i32> {
  claim if succeeds {
    result.size == count and old input.rest == layout.value_bytes(result) + input.rest
  }

  bytes = input.bytes(count * value_size)
  values = bytes.load_le32s(bits => i32.wrap(bits))
  proof loads_are_words(bytes, values)
  values
}

fn damaged(offset: Size, take problem: Text) -> Damaged { Damaged { offset, problem } }
