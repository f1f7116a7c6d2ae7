// Chooses the level at which a thinned file fits the aircraft's memory.
import big { Integer }
import ./binary
import ./layout
import ./levels { Level }
import ./tables { TableFile }
import ./thin

// Sizes don't always fall as levels rise. So when level 100 or the highest allowed doesn't fit,
// this many below it are tried too.
const extra_levels = 50

// The most bytes that a file may take.
pub type Room = Integer where it.sign() >= 0, "has to be a whole number from 0 up"

// The highest level that's allowed.
pub type Ceiling = Int where levels.unchanged <= it <= levels.highest

pub data Goal { room: Room, up_to: Ceiling, held: List<Text> }

pub type TooLarge =
  | at_ceiling(size: Int, up_to: Ceiling, would_fit: Level)
  | even_at_highest(size: Int)

pub TooLarge is Shown {
  fn text(self) -> Text {
    match self {
      :at_ceiling(size, up_to, would_fit) =>
        "needs {size} bytes at {up_to}%, but would fit at {would_fit}%"
      :even_at_highest(size) => "needs {size} bytes even at {levels.highest}%"
    }
  }
}

// Returns a level whose file fits, and which is 0 or is just above one whose file doesn't.
pub fn choose_level(file: TableFile, goal: Goal) -> Level fails TooLarge {
  spec room = goal.room.value()
  claim if succeeds {
    result <= goal.up_to
      and thinned_size(file, result, goal.held) returns _
      and thinned_size(file, result, goal.held) <= room
      and (result == 0 or thinned_size(file, result - 1, goal.held) > room)
  }

  // Nothing is loosened or refused if level 100 fits, or one of the 50 below it.
  claim every level in 50..=100 {
    if thinned_size(file, level, goal.held) <= room { succeeds and result <= 100 }
  }

  // Nothing is refused if the highest allowed level fits, or one of the 50 below it.
  claim every level in goal.up_to - 50..=goal.up_to {
    if thinned_size(file, level, goal.held) <= room { succeeds }
  }

  // Where it's one of those 50 that fits, the level is no higher than that one.
  claim if succeeds and thinned_size(file, 100, goal.held) > room {
    every level in 50..100 {
      if thinned_size(file, level, goal.held) <= room { result <= level }
    }
  }

  claim if succeeds and result > 100 and thinned_size(file, goal.up_to, goal.held) > room {
    every level in goal.up_to - 50..goal.up_to {
      if thinned_size(file, level, goal.held) <= room { result <= level }
    }
  }

  goal.search(level => thinned_size(file, level, goal.held))
}

pub fn thinned_size(file: TableFile, level: Level, held: [Text]) -> Int {
  claim result == layout.file_bytes(thin.thin(levels.apply(file, level, held))).size

  binary.file_size(thin.thin(levels.apply(file, level, held)))
}

// Each size costs a whole thinning, so none is asked for twice. The three stages take at most 51,
// 51 and 15 sizes, which makes 117. Bisecting takes up to 7 below level 100, and up to 14 above it.
fn Goal.search(self, size_at: fn(Level) -> Int) -> Level fails TooLarge {
  // Tighten. If level 100 fits, that's its size, level 0's and a bisection, which makes 9.
  // Otherwise it's that size and the 50 extra levels.
  plain_size = size_at(levels.unchanged)
  if @search_stretch(none, levels.unchanged, plain_size, size_at) is some(level) { return level }

  // Loosen. That's the ceiling's size, and then a bisection or the 50 extra levels.
  allowed_size = if @up_to == levels.unchanged { plain_size } else { size_at(@up_to) }
  prove allowed_size == size_at(@up_to)
  if @search_stretch(levels.unchanged, @up_to, allowed_size, size_at) is some(level) {
    return level
  }

  // Refuse, and say what would fit. That's the highest level's size and a bisection.
  highest_size = if @up_to == levels.highest { allowed_size } else { size_at(levels.highest) }
  if not @has_room_for(highest_size) { fail :even_at_highest(highest_size) }
  fail :at_ceiling(allowed_size, @up_to, @bisect(@up_to, levels.highest, size_at))
}

// Searches the levels above `too_low` and up to `top`, whose size is known. `too_low` is a level
// that doesn't fit, or none to search down to 0. Returns none if neither `top` nor one of the extra
// levels below it fits.
fn Goal.search_stretch(
  self,
  too_low: Level?,
  top: Level,
  top_size: Int,
  size_at: fn(Level) -> Int,
) -> Level? {
  if @has_room_for(top_size) { return @descend(too_low, top, size_at) }

  bottom = if too_low is some(level) { level + 1 } else { 0 }
  first_extra = max(top - extra_levels, bottom)
  lowest = try @lowest_fit(first_extra, top, size_at)

  // The extra levels are tried upward, so any but the first is just above one that didn't fit.
  // Below the first, there may be more that do.
  if lowest == first_extra { @descend(too_low, lowest, size_at) } else { lowest }
}

// Returns the first level in `from..to` that fits.
fn Goal.lowest_fit(self, from: Level, to: Level, size_at: fn(Level) -> Int) -> Level? {
  claim if result is some(level) { from <= level < to and size_at(level) <= @room.value() }
  claim every level in from..(result else to) { size_at(level) > @room.value() }

  for level in from..to {
    if @has_room_for(size_at(level)) { return level }
  }

  none
}

// Spends spare room on accuracy, starting from a level that fits. Bisecting needs a level that
// doesn't, so level 0 is tried first if none is known.
fn Goal.descend(self, too_low: Level?, enough: Level, size_at: fn(Level) -> Int) -> Level {
  proved require (too_low else 0) < enough and size_at(enough) <= @room.value()
  proved require if too_low is some(level) { size_at(level) > @room.value() }
  claim result <= enough and size_at(result) <= @room.value()
  claim result == 0 or size_at(result - 1) > @room.value()
  claim if too_low is some(level) { result > level }

  if too_low is none and @has_room_for(size_at(0)) { return 0 }
  @bisect(too_low else 0, enough, size_at)
}

// Closes in from a level that doesn't fit and a higher one that does, until they're neighbors.
// That works even where sizes don't fall as levels rise.
fn Goal.bisect(self, too_low: Level, enough: Level, size_at: fn(Level) -> Int) -> Level {
  proved require too_low < enough and size_at(enough) <= @room.value() < size_at(too_low)
  claim too_low < result <= enough and size_at(result) <= @room.value() < size_at(result - 1)

  var low: Level = too_low, high: Level = enough
  while high - low > 1 {
    middle = (low + high) / 2
    if @has_room_for(size_at(middle)) { high = middle } else { low = middle }
  }

  high
}

fn Goal.has_room_for(self, size: Int) -> Bool {
  claim result == (size <= @room.value())

  @room.sub_int(size).sign() >= 0
}
