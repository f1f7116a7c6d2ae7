// What the bytes of a binary table file are, for proofs. The writer and the reader are each proved
// to agree with this, and it shares no code with either.
import crc
import ./tables { Axis, Table, TableFile, Tick }

pub spec fn file_bytes(file: TableFile) -> List<u8> {
  body = header_bytes(file.is_thinned, file.axes.size, file.tables.size)
    + file.axes.flat_map(axis_bytes)
    + file.tables.flat_map(table_bytes)
  body + word(crc.crc32_of(0, body))
}

pub spec fn header_bytes(is_thinned: Bool, axis_count: Int, table_count: Int) -> List<u8> {
  signature_bytes(is_thinned) + word(axis_count) + word(table_count)
}

// The start of the header, which says what kind of file this is.
pub spec fn signature_bytes(is_thinned: Bool) -> List<u8> {
  ['A', 'E', 'R', 'O', 1, if is_thinned { 1 } else { 0 }]
}

// Whether these bytes begin as a table file does that has, or hasn't, been thinned.
pub spec fn has_signature(bytes: [u8], is_thinned: Bool) -> Bool {
  bytes.starts_with(signature_bytes(is_thinned))
}

pub spec fn axis_bytes(axis: Axis) -> List<u8> {
  name_bytes(axis.name)
    + [byte(axis.places)]
    + word(axis.ticks.size)
    + value_bytes(axis.ticks.map(tick => tick.value))
    + mark_bytes(axis.ticks)
}

pub spec fn mark_bytes(ticks: [Tick]) -> List<u8> {
  range_list(0, (ticks.size + 7) / 8).map(at => mark_byte(ticks, 8 * at))
}

// The marks of eight values, of which the first has the lowest bit.
pub spec fn mark_byte(ticks: [Tick], first: Int) -> u8 {
  byte(
    mark(ticks, first)
      + 2 * mark(ticks, first + 1)
      + 4 * mark(ticks, first + 2)
      + 8 * mark(ticks, first + 3)
      + 16 * mark(ticks, first + 4)
      + 32 * mark(ticks, first + 5)
      + 64 * mark(ticks, first + 6)
      + 128 * mark(ticks, first + 7)
  )
}

pub spec fn mark(ticks: [Tick], at: Int) -> Int {
  if ticks.get(at) is some(tick) and tick.is_essential { 1 } else { 0 }
}

pub spec fn table_bytes(table: Table) -> List<u8> {
  name_bytes(table.name)
    + [byte(table.places)]
    + word(table.tolerance)
    + position_bytes(table.axes)
    + value_bytes(table.values)
}

pub spec fn position_bytes(positions: [Size]) -> List<u8> {
  [byte(positions.size)] + positions.flat_map(at => word(at))
}

pub spec fn name_bytes(name: Str) -> List<u8> { [byte(name.size)] + name.bytes }

pub spec fn value_bytes(values: [i32]) -> List<u8> { values.flat_map(value => word(value)) }

// Four bytes, lowest first. A negative number is in two's complement.
pub spec fn word(n: Int) -> List<u8> {
  claim result.size == 4

  [byte(n), byte(n.floor_div(0x100)), byte(n.floor_div(0x1_0000)), byte(n.floor_div(0x100_0000))]
}

pub spec fn byte(n: Int) -> u8 { u8(n.floor_mod(256)) }
