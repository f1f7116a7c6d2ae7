// Decides which of an axis's tables share a list of its values, and which get their own.
//
// A list costs bytes once, and each line on it costs every table that uses the list a slice of
// values. So a table leaves a list when the lines that it doesn't need cost more than a new list.
import parallel
import ./binary
import ./choose
import ./profiles { Lines, Profile }
import ./tables { Axis }

// A new list for two groups takes a search, so each group tries that with only this many others,
// the nearest in length. It tries every list that exists already.
const search_partners = 8

// An axis, and a profile of each table that uses it.
pub data Users { axis: read Axis, profiles: List<Profile>, bytes_per_line: List<Int> }

// Some of the users, and the list that they share.
pub data Group { members: List<Size>, lines: Lines }

// Returns the bytes that an arrangement takes and then its count of lists, so that sharing wins
// ties.
pub fn Users.cost(self, groups: [Group]) -> (Int, Int) {
  (groups.sum(group => @bytes(group)), groups.size)
}

fn Users.bytes(self, group: Group) -> Int { @group_bytes(group.members, group.lines.size) }

fn Users.group_bytes(self, members: [Size], line_count: Size) -> Int {
  binary.axis_size(@axis.name, line_count) + line_count * members.sum(user => @bytes_per_line[user])
}

// Returns the best arrangement that it finds with one list for everybody.
pub fn Users.all_together(self) -> List<Group>? {
  members = List.filled_by(@profiles.size, user => Size(user))
  lines = try choose.fewest_lines(@axis, @profiles, members)
  [Group { members, lines }]
}

// Returns an arrangement in which each table has the shortest list that's known to suit it. Tables
// with the same list start together, or they could each join a longer one at no cost.
pub fn Users.all_apart(self, current: [Group]) -> List<Group> {
  @regrouped(current, (user, lines) => @shortened([user], lines).lines)
}

// Groups the users anew, by the lines that `pick` gives each one in place of those that it has.
fn Users.regrouped(self, groups: [Group], pick: fn(Size, Lines) -> Lines) -> List<Group> {
  var lines_by_user = List.filled(@profiles.size, Lines())
  for group in groups {
    for user in group.members { lines_by_user[user] = pick(user, group.lines) }
  }

  groups_of(lines_by_user)
}

// Returns a group with these lines, which suit its members, or with fewer if it finds them.
fn Users.shortened(self, take members: List<Size>, lines: Lines) -> Group {
  fewest = choose.fewest_lines(@axis, @profiles, members) else lines
  Group { members, lines: if fewest.size < lines.size { fewest } else { lines } }
}

// Returns an arrangement that costs no more than this one. It costs less if a list can be
// shortened, or if a table would save bytes by leaving for its own list or another's.
pub fn Users.tidy(self, groups: [Group]) -> List<Group> {
  parts = parallel.map(groups, group => @split(group)).join([])
  lists = parts.map(part => part.lines).sorted_by(lines => lines.size)
  @merge(@regrouped(parts, (user, lines) => @shortest_of(lists, user, lines)))
}

// Returns a shorter list that suits a user, or else the lines that it has. `lists` are in order of
// length.
fn Users.shortest_of(self, lists: [Lines], user: Size, lines: Lines) -> Lines {
  lists.first_where(list => list.size < lines.size and choose.suits(@axis, @profiles, user, list))
    else lines
}

// Shortens a group's list, and takes out each member whose leaving saves bytes.
fn Users.split(self, group: Group) -> List<Group> {
  var rest = @shortened(group.members, group.lines), parts = List<Group>()
  if group.members.size == 1 { return [rest] }

  demanding = @demanding(rest, group.members)
  for user in group.members {
    if rest.members.size == 1 { break }
    alone = @shortened([user], rest.lines)
    others = rest.members.filter(member => member != user)
    left = if demanding.has(user) {
      @shortened(others, rest.lines)
    } else {
      Group { members: others, lines: rest.lines }
    }

    if @bytes(alone) + @bytes(left) < @bytes(rest) {
      parts.push(alone)
      rest = left
    }
  }

  parts + [rest]
}

// Returns each of the `suspects` without which a group's list could be shorter. Trying half of them
// at a time clears most of a large group in a few searches.
fn Users.demanding(self, group: Group, suspects: [Size]) -> List<Size> {
  gone = Set.of(suspects)
  others = group.members.filter(user => not gone.has(user))
  if @shortened(others, group.lines).lines.size == group.lines.size { return [] }
  if suspects.size == 1 { return copy suspects }

  half = suspects.size / 2
  @demanding(group, suspects[..half]) + @demanding(group, suspects[half..])
}

// Joins groups for as long as that costs no bytes.
pub fn Users.merge(self, take groups: List<Group>) -> List<Group> {
  loop {
    count = groups.size
    groups.sort_by(group => -group.lines.size)
    var merged = List<Group>()
    for group in take groups {
      if @find_partner(merged, group) is some((at, lines)) {
        merged[at].members.extend(group.members)
        merged[at].lines = lines
      } else {
        merged.push(group)
      }
    }

    if merged.size == count { return merged }
    groups = merged
  }
}

// Returns the position of a group that this one should join, and the lines that they'd share.
fn Users.find_partner(self, others: [Group], group: Group) -> (Size, Lines)? {
  for at, other in reverse others {
    may_search = others.size - at <= search_partners
    if @joint_lines(group, other, may_search) is some(lines) { return (at, lines) }
  }

  none
}

// Returns lines that suit both groups, and take no more bytes than they do apart.
fn Users.joint_lines(self, a: Group, b: Group, may_search: Bool) -> Lines? {
  if a.lines == b.lines or @can_adopt(b, a.lines) { return a.lines }
  if @can_adopt(a, b.lines) { return b.lines }
  if not may_search { return none }

  both = a.members + b.members
  apart = @bytes(a) + @bytes(b)
  if @group_bytes(both, max(a.lines.size, b.lines.size)) > apart { return none }
  lines = try choose.fewest_lines(@axis, @profiles, both)
  if @group_bytes(both, lines.size) <= apart { lines } else { none }
}

// Whether a group can give up its list for one that's stored anyway, at no cost.
fn Users.can_adopt(self, group: Group, lines: Lines) -> Bool {
  values_size = lines.size * group.members.sum(user => @bytes_per_line[user])
  values_size <= @bytes(group)
    and group.members.all(user => choose.suits(@axis, @profiles, user, lines))
}

// Groups the users that have the same lines, in the order that they first appear.
pub fn groups_of(lines_by_user: [Lines]) -> List<Group> {
  var members = Map<Lines, List<Size>>()
  for user, lines in lines_by_user { members.get_or_insert(lines, []).push(user) }
  members.map((lines, users) => Group { members: users, lines })
}
