import random

fn goal(room: Size, up_to: Ceiling) -> Goal {
  Goal { room: Integer.from_int(room), up_to, held: [] }
}

// Sizes that fall by a byte at each level, down to 1.
fn falling(level: Level) -> Int { 10_001 - level }

// The most sizes that each part of the search may ask for.
const bisecting_below_100 = 7   // It takes 7 halvings to get from 100 levels to one.
const bisecting_above_100 = 14  // It takes 14 from 9,900.
const failed_stretch = 1 + 50   // Its top level, and the 50 below that.

// The most for a whole search where sizes only fall, by the way that it ends.
const most_to_tighten = 2 + bisecting_below_100                      // The 2 are levels 100 and 0.
const most_to_loosen = failed_stretch + 1 + bisecting_above_100      // The 1 is the ceiling.
const most_to_refuse = 2 * failed_stretch + 1 + bisecting_above_100  // The 1 is level 10,000.

test "where sizes only fall, the lowest level that fits is found, and none is tried twice" {
  up_to = each(100, 101, 150, 9999, 10_000)
  for lowest in 0..=10_000 {
    var tried = List<Int>()
    found = goal(falling(lowest), up_to).search(level => {
      tried.push(level)
      falling(level)
    }) catch e {
      expect e == :at_ceiling(falling(up_to), up_to, lowest)
      up_to
    }

    expect found == min(lowest, up_to)
    expect tried.size <= most_to_refuse
    if lowest <= up_to { expect tried.size <= most_to_loosen }
    if lowest <= 100 { expect tried.size <= most_to_tighten }
    expect Set.of(tried).size == tried.size
  }
}

test "if the highest level doesn't fit, the refusal gives that level's size" {
  expect goal(0, each(100, 150, 10_000)).search(falling) fails :even_at_highest(1)
}

test "nothing is loosened if level 100 fits, even if no other does" {
  expect goal(1, each(100, 10_000)).search(level => if level == 100 { 1 } else { 2 }) == 100
}

test "level 0 is chosen if it fits and level 100 does" {
  expect goal(1, 100).search(level => if level % 100 == 0 { 1 } else { 2 }) == 0
}

test "a level that alone fits is found just if it's at most 50 below level 100 or the ceiling" {
  up_to = each(100, 101, 120, 150, 151, 152, 200, 10_000)
  for only in 0..=10_000 {
    found = goal(1, up_to).search(level => if level == only { 1 } else { 2 }) catch _ { -1 }
    expect found == if 50 <= only <= 100 or up_to - 50 <= only <= up_to { only } else { -1 }
  }
}

test "the rules for choosing a level hold where sizes rise and fall at random" (
  seed: u64,
  up_to: Ceiling,
) {
  var rng = random.new(seed)
  var sizes = List.filled_by(10_001, _ => rng.between(1, 200))
  if rng.chance(0.5) { sizes[10_000] = 1 }  // Otherwise there'd seldom be a level to suggest.
  for room in [0, 1, 2, 3, 5, 10, 30, 100, 199, 200] {
    tighter = sizes[50..=100].find_where(size => size <= room).map(at => 50 + at)
    looser = sizes[up_to - 50..=up_to].find_where(size => size <= room).map(at => up_to - 50 + at)
    found = goal(room, up_to).search(level => sizes[level]) catch e {
      expect tighter is none and looser is none
      match e {
        :even_at_highest(size) => expect size == sizes[10_000] and size > room
        :at_ceiling(size, ceiling, would_fit) => {
          expect size == sizes[up_to] and ceiling == up_to and sizes[10_000] <= room
          expect would_fit > up_to and sizes[would_fit] <= room < sizes[would_fit - 1]
          expect goal(room, would_fit).search(level => sizes[level]) succeeds
        }
      }

      continue
    }

    expect sizes[found] <= room and (found == 0 or sizes[found - 1] > room)
    if tighter is some(lowest) {
      expect found <= if sizes[100] <= room { 100 } else { lowest }
    } else {
      expect looser is some(lowest)
        and 100 < found <= if sizes[up_to] <= room { up_to } else { lowest }
    }
  }
}
