// Chooses which lines of one axis to keep, for one table or for several that share the list.
//
// It's a shortest path from the first line to the last. A jump may skip any lines that aren't
// essential, if a straight line across them stays within the limit at every sample.
import ./profiles { Lines, Profile }
import ./tables { Axis }

// Of the lines that take the same number of jumps to reach, the search goes on from only this many,
// the furthest. That keeps it linear on a long axis, and loses nothing on a short one.
const beam_width = 32

// Returns the fewest lines that it finds to suit all of the `users`, which index `profiles`. The
// first line is always kept, so it's taken to be within the limit already.
pub fn fewest_lines(axis: Axis, profiles: [Profile], users: [Size]) -> Lines? {
  last: Size = axis.ticks.size - 1
  var came_from = List<Size?>.filled(last + 1, none), frontier: List<Size> = [0]
  while last > 0 and came_from[last] is none {
    if frontier.is_empty() { return none }
    var reached = List<Size>()
    for start in reverse frontier.last_items(beam_width) {
      for end in jumps_from(axis, profiles, users, start, last) {
        if came_from[end] is not none { continue }
        came_from[end] = start
        reached.push(end)
      }

      if came_from[last] is not none { break }
    }

    frontier = reached.sorted()
  }

  var path: Lines = [last]
  while came_from[path[path.size - 1]] is some(before) { path.push(before) }
  path.reversed()
}

// Whether these lines keep one table within its limit.
pub fn suits(axis: Axis, profiles: [Profile], user: Size, lines: Lines) -> Bool {
  every gap in 1..lines.size {
    jumps_from(axis, profiles, [user], lines[gap - 1], lines[gap]).last() == lines[gap]
  }
}

// A run of 0 stands for an infinite slope.
type Slope { rise: Int, run: Int }

fn Slope.is_below(self, other: Slope) -> Bool { i128(@rise) * other.run < i128(other.rise) * @run }

// The slopes from a starting sample that pass close enough to all the samples after it so far.
type Cone { lowest: Slope = Slope { rise: -1, run: 0 }, highest: Slope = Slope { rise: 1, run: 0 } }

// Returns the lines up to `last` that one jump from `start` can reach, in order.
fn jumps_from(axis: Axis, profiles: [Profile], users: [Size], start: Size, last: Size) -> Lines {
  var ends = Lines(), cones = users.map(user => List.filled(profiles[user].width, Cone {}))
  for end in start + 1..=last {
    run = axis.distance(start, end)
    var can_land = true
    for i, user in users {
      match narrow(edit cones[i], profiles[user], start, end, run) {
        :lands => {}
        :passes => can_land = false
        :blocked => return ends
      }
    }

    if can_land { ends.push(end) }
    if axis.ticks[end].is_essential { break }
  }

  ends
}

// Whether a jump can end on a line, can only cross it, or can't even do that.
type Crossing = lands | passes | blocked

// Narrows each sample's cone to pass the line `end`, which is `run` away from `start`.
fn narrow(edit cones: [Cone], profile: Profile, start: Size, end: Size, run: Int) -> Crossing {
  (starts, ends) = (profile.line(start), profile.line(end))
  var can_land = true
  for i, edit cone in cones {
    (from, to) = (starts[i], ends[i])
    lowest = Slope { rise: to.original - profile.limit - from.low, run }
    highest = Slope { rise: to.original + profile.limit - from.high, run }
    if cone.lowest.is_below(lowest) { cone.lowest = lowest }
    if highest.is_below(cone.highest) { cone.highest = highest }
    if cone.highest.is_below(cone.lowest) { return :blocked }

    can_land = can_land
      and not Slope { rise: to.low - from.low, run }.is_below(cone.lowest)
      and not cone.highest.is_below(Slope { rise: to.high - from.high, run })
  }

  if can_land { :lands } else { :passes }
}
