// Fixed-point numbers as people write them.
import ./tables { Places }

type Billionths = Decimal(9)

// An exact number, and how many decimal places it was written with.
pub type Number { billionths: Int, pub readonly places: Places }

// Reads a number such as -0.25 or 1.5e-3. Returns none rather than round it.
pub fn parse(word: Str) -> Number? {
  billionths = (try Billionths.read(word)).units
  lower = word.lower_ascii()
  (digits, exponent) = lower.cut('e')
  fraction = digits.cut('.').1 else ""

  // A positive exponent moves digits out of the fraction, and a negative one may call for more.
  shift = try (exponent else "0").to_int()
  var places = try Places.of(max(fraction.size - max(shift, 0), 0))
  while billionths % 10.pow(tables.max_places - places) != 0 { places += 1 }
  Number { billionths, places }
}

// Returns the number as a count of steps of this decimal place.
pub fn Number.steps(self, places: Places) -> Int {
  require places >= @places

  @billionths / 10.pow(tables.max_places - places)
}

// Writes a count of steps with all of its decimal places.
pub fn show(steps: Int, places: Int) -> Text {
  if places == 0 { return "{steps}" }
  one = 10.pow(places)
  sign = if steps < 0 { "-" } else { "" }
  "{sign}{steps.abs() / one}.{(steps.abs() % one).zero_pad(places)}"
}
