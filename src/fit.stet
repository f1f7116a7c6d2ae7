// Chooses the level at which a thinned file fits the aircraft's memory.
import big { Integer }
import ./binary
import ./layout
import ./levels { Level }
import ./tables { TableFile }
import ./thin

// The most bytes that a file may take.
pub type Room = Integer where it.sign() >= 0, "has to be a whole number from 0 up"

// The highest level that's allowed.
pub type Ceiling = Int where levels.unchanged <= it <= levels.highest

pub data Goal { room: Room, up_to: Ceiling, held: List<Text> }

pub type TooLarge =
  | at_ceiling(size: Int, up_to: Ceiling, would_fit: Level)
  | even_at_highest(size: Int)

pub TooLarge is Shown {
  fn text(self) -> Text {
    match self {
      :at_ceiling(size, up_to, would_fit) =>
        "needs {size} bytes at {up_to}%, but would fit at {would_fit}%"
      :even_at_highest(size) => "needs {size} bytes even at {levels.highest}%"
    }
  }
}

// Returns a level whose file fits, and which is 0 or is just above one whose file doesn't.
pub fn choose_level(file: TableFile, goal: Goal) -> Level fails TooLarge {
  spec room = goal.room.value()
  claim if succeeds {
    result <= goal.up_to
      and thinned_size(file, result, goal.held) <= room
      and (result == 0 or thinned_size(file, result - 1, goal.held) > room)
  }

  // Nothing is loosened or refused if level 100 fits, or one of the 50 below it.
  claim every level in 50..=100 {
    if thinned_size(file, level, goal.held) <= room { succeeds and result <= 100 }
  }

  // Nothing is refused if the highest allowed level fits, or one of the 50 below it.
  claim every level in goal.up_to - 50..=goal.up_to {
    if thinned_size(file, level, goal.held) <= room { succeeds }
  }

  goal.search(level => thinned_size(file, level, goal.held))
}

pub fn thinned_size(file: TableFile, level: Level, held: [Text]) -> Int {
  claim result == layout.file_bytes(thin.thin(levels.apply(file, level, held))).size

  binary.file_size(thin.thin(levels.apply(file, level, held)))
}

// Each size costs a whole thinning, so this asks for no more than 17.
fn Goal.search(self, size_at: fn(Level) -> Int) -> Level fails TooLarge {
  plain_size = size_at(levels.unchanged)
  if @has_room_for(plain_size) {
    return if @has_room_for(size_at(0)) { 0 } else { @bisect(0, levels.unchanged, size_at) }
  }

  allowed_size = if @up_to == levels.unchanged { plain_size } else { size_at(@up_to) }
  prove allowed_size == size_at(@up_to)
  if @has_room_for(allowed_size) { return @bisect(levels.unchanged, @up_to, size_at) }

  highest_size = if @up_to == levels.highest { allowed_size } else { size_at(levels.highest) }
  if not @has_room_for(highest_size) { fail :even_at_highest(highest_size) }
  fail :at_ceiling(allowed_size, @up_to, @bisect(@up_to, levels.highest, size_at))
}

// Closes in from a level that doesn't fit and a higher one that does, until they're neighbors.
// That works even where sizes don't fall as levels rise.
fn Goal.bisect(self, too_low: Level, enough: Level, size_at: fn(Level) -> Int) -> Level {
  proved require too_low < enough and size_at(enough) <= @room.value() < size_at(too_low)
  claim too_low < result <= enough and size_at(result) <= @room.value() < size_at(result - 1)

  var low: Level = too_low, high: Level = enough
  while high - low > 1 {
    middle = (low + high) / 2
    if @has_room_for(size_at(middle)) { high = middle } else { low = middle }
  }

  high
}

fn Goal.has_room_for(self, size: Int) -> Bool {
  claim result == (size <= @room.value())

  @room.sub_int(size).sign() >= 0
}
