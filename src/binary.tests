import codec
import ./samples
import ./text_form

fn small_file() -> TableFile {
  lift = Table { name: "cl", places: 2, tolerance: 5, axes: [0], values: [258, -1] }
  TableFile { axes: [samples.axis("v", [-2, 7], essential: [7])], tables: [lift] }
}

// Changes one byte and mends the checksum, so that the decoder has to find the fault itself.
fn with_byte(take bytes: List<u8>, at: Size, byte: u8) -> List<u8> {
  bytes[at] = byte
  end = bytes.size - 4
  bytes.store_le32(end, crc.crc32(0, bytes[..end]))
  bytes
}

fn problem(bytes: [u8]) -> Text {
  _ = decode(bytes) catch e { return "{e}" }
  "none"
}

test "the layout, worked by hand" {
  header: List<u8> = ['A', 'E', 'R', 'O', 1, 0, 1, 0, 0, 0, 1, 0, 0, 0]
  axis: List<u8> = [1, 'v', 0, 2, 0, 0, 0, 254, 255, 255, 255, 7, 0, 0, 0, 0b10]
  table: List<u8> = [2, 'c', 'l', 2, 5, 0, 0, 0, 1, 0, 0, 0, 0, 2, 1, 0, 0, 255, 255, 255, 255]
  var expected = header + axis + table
  expected.put_le32(crc.crc32(0, expected))
  expect encode(small_file()) == expected
  expect decode(expected) == small_file()
}

test "a layout with several axes and tables, worked by hand" {
  text = """
    thinned
    axis α -214748364.8! -25.6! -0.1 0 0.1 0.2 25.5 25.6! 1690906.0 214748364.7!
    axis x 5 6
    axis y 0.000000001 0.000000002 0.000000003!
    table t over y x within 4294967.037
      0.011 0.012
      0.021 0.022
      0.031 -0.032
    table cd over x within 0
      7 8
    """

  hex: List<Text> = [
    "4145524f 01 01 03000000 02000000",  // thinned, with 3 axes and 2 tables
    "02 ceb1 01 0a000000",               // α has 1 place and 10 values
    "00000080 00ffffff ffffffff 00000000 01000000",
    "02000000 ff000000 00010000 04030201 ffffff7f",
    "83 02",  // the 1st, 2nd, 8th and 10th are essential
    "01 78 00 02000000 05000000 06000000 00",  // x
    "01 79 09 03000000 01000000 02000000 03000000 04",  // y
    "01 74 03 fdfeffff 02 02000000 01000000",  // t, over y and x
    "0b000000 0c000000 15000000 16000000 1f000000 e0ffffff",  // x changes fastest
    "02 6364 00 00000000 01 01000000 07000000 08000000",  // cd, over x
    "d843fee7",  // the CRC, from zlib
  ]

  bytes = codec.from_hex(hex.join("").replace(" ", "")) else panic("it's all hex")
  expect encode(text_form.parse(text)) == bytes
  expect decode(bytes) == text_form.parse(text)
}

test "decoding undoes encoding" (seed: u64, is_thinned: Bool) {
  file = TableFile { ..samples.random_file(seed), is_thinned }
  expect decode(encode(file)) == file
}

test "a file that's cut short, too long or has a flipped bit is refused" {
  bytes = encode(small_file())
  expect problem(bytes + [0]) == "at byte 55: there's data after the checksum"
  for at in 0..bytes.size {
    expect decode(bytes[..at]) fails Damaged { .. }
    for bit in 0..8 {
      var flipped = copy bytes
      flipped[at] ^= u8(1) << bit
      expect decode(flipped) fails Damaged { .. }
    }
  }
}

test "a fault is named and located" {
  bytes = encode(small_file())
  expect problem(with_byte(bytes, 0, 'X')) == "at byte 0: this isn't a binary table file"
  expect problem(with_byte(bytes, 4, 2)) == "at byte 4: only version 1 can be read"
  expect problem(with_byte(bytes, 5, 2)) == "at byte 5: the thinned flag isn't 0 or 1"
  expect problem(with_byte(bytes, 15, 255)) == "at byte 14: a name isn't UTF-8"
  expect problem(with_byte(bytes, 15, ' ')) == "at byte 14: a name isn't one word without / or #"
  expect problem(with_byte(bytes, 16, 10)) == "at byte 16: more than 9 decimal places"
  expect problem(with_byte(bytes, 20, 255)) == "at byte 21: the file ends too soon"
  expect problem(with_byte(bytes, 24, 1)) == "at byte 14: axis v is empty, or doesn't rise"
  expect problem(with_byte(bytes, 29, 4)) == "at byte 14: axis v marks a value that it doesn't have"
  expect problem(with_byte(bytes, 39, 1))
    == "at byte 30: table cl uses an axis that isn't in the file"
}

test "whatever is accepted is written back the same" (seed: u64, at: u16, byte: u8) {
  bytes = encode(samples.random_file(seed))
  changed = with_byte(bytes, Int(at) % bytes.size, byte)
  file = decode(changed) catch _ { return }
  expect encode(file) == changed
}
