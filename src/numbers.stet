// Fixed-point numbers as people write them.
import ./tables { Places }

type Billionths = Decimal(9)

// An exact number, and how many decimal places it was written with.
pub type Number { billionths: Int, pub readonly places: Places }

// Reads a number such as -0.25 or 1.5e-3. Returns none rather than round it.
pub fn parse(word: Str) -> Number? {
  billionths = (try Billionths.read(word)).units
  fraction = word.cut('.').1 else ""
  var places = try Places.of(fraction.bytes.find_where(c => not c.is_digit()) else fraction.size)

  // An exponent may call for more places than are written.
  while billionths % 10.pow(tables.max_places - places) != 0 { places += 1 }
  Number { billionths, places }
}

// Returns the number as a count of units of this decimal place.
pub fn Number.units(self, places: Places) -> Int {
  require places >= @places

  @billionths / 10.pow(tables.max_places - places)
}

// Writes a count of units with all of its decimal places.
pub fn show(units: Int, places: Int) -> Text {
  if places == 0 { return "{units}" }
  one = 10.pow(places)
  sign = if units < 0 { "-" } else { "" }
  "{sign}{units.abs() / one}.{(units.abs() % one).zero_pad(places)}"
}
