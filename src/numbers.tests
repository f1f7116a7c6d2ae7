fn parsed(word: Str) -> (Int, Int)? {
  number = try parse(word)
  (number.steps(number.places), Int(number.places))
}

test "a number keeps the places that it's written with" {
  expect parsed("12") == (12, 0)
  expect parsed("-0.250") == (-250, 3)
  expect parsed("1.5e-3") == (15, 4)
  expect parsed("2E2") == (200, 0)
  expect parsed(each("", "-", "1,5", "nan", "0.0000000001", "1e-10", "1e30")) is none
  expect show(-5, 2) == "-0.05"
}

test "a number that's shown reads back" (steps: i32, places: Places) {
  expect parsed(show(steps, places)) == (Int(steps), Int(places))
}

test "an exponent that moves the point back changes nothing" (
  steps: i32,
  places: Places,
  shift: Places,
) {
  for marker in ["e", "E+", "e+0"] {
    expect parsed("{show(steps, places + shift)}{marker}{shift}") == (Int(steps), Int(places))
  }
}

test "a negative exponent never adds more places than it moves the point" (
  steps: i32,
  places: Places,
  shift: Places,
) {
  if shift > places { return }
  number = parse("{show(steps, places - shift)}e-{shift}") else panic("it's a number")
  expect number.places <= places and number.steps(places) == steps
}
