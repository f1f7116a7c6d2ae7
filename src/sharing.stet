// Decides which of an axis's tables share a list of its values, and which get their own.
//
// A list costs bytes once, and each line on it costs every table that uses the list a slice of
// values. So a table leaves a list when the lines that it doesn't need cost more than a new list.
import parallel
import ./binary
import ./choose
import ./profiles { Lines, Profile }
import ./tables { Axis }

// A new list for two groups takes a search, so each group tries that with only this many others,
// the nearest in length. It tries every list that exists already.
const search_partners = 8

// An axis, and a profile of each table that uses it.
pub data Users { axis: read Axis, profiles: List<Profile>, bytes_per_line: List<Int> }

// Some of the users, and the list that they share.
pub data Group { members: List<Size>, lines: Lines }

// Returns the bytes that an arrangement takes and then its count of lists, so that sharing wins
// ties.
pub fn Users.cost(self, groups: [Group]) -> (Int, Int) {
  (groups.sum(group => @group_bytes(group.members, group.lines.size)), groups.size)
}

fn Users.group_bytes(self, members: [Size], line_count: Size) -> Int {
  binary.axis_size(@axis.name, line_count) + line_count * members.sum(user => @bytes_per_line[user])
}

// Returns the best arrangement that it finds with one list for everybody.
pub fn Users.all_together(self) -> List<Group>? {
  members = List.filled_by(@profiles.size, user => Size(user))
  lines = try choose.fewest_lines(@axis, @profiles, members)
  [Group { members, lines }]
}

// Returns an arrangement in which each table has the shortest list that's known to suit it.
pub fn Users.all_apart(self, current: [Group]) -> List<Group> {
  current.flat_map(group => group.members.map(user => @shortened([user], group.lines)))
}

// Returns a group with these lines, which suit its members, or with fewer if it finds them.
fn Users.shortened(self, take members: List<Size>, lines: Lines) -> Group {
  fewest = choose.fewest_lines(@axis, @profiles, members) else lines
  Group { members, lines: if fewest.size < lines.size { fewest } else { lines } }
}

// Returns an arrangement that costs no more than this one, and less if any list can be shortened.
pub fn Users.tidy(self, groups: [Group]) -> List<Group> {
  @merge(parallel.map(groups, group => @shortened(group.members, group.lines)))
}

// Joins groups for as long as that costs no bytes.
pub fn Users.merge(self, take groups: List<Group>) -> List<Group> {
  loop {
    count = groups.size
    groups.sort_by(group => -group.lines.size)
    var merged = List<Group>()
    for group in take groups {
      if @find_partner(merged, group) is some((at, lines)) {
        merged[at].members.extend(group.members)
        merged[at].lines = lines
      } else {
        merged.push(group)
      }
    }

    if merged.size == count { return merged }
    groups = merged
  }
}

// Returns the position of a group that this one should join, and the lines that they'd share.
fn Users.find_partner(self, others: [Group], group: Group) -> (Size, Lines)? {
  for at, other in reverse others {
    may_search = others.size - at <= search_partners
    if @joint_lines(group, other, may_search) is some(lines) { return (at, lines) }
  }

  none
}

// Returns lines that suit both groups, and take no more bytes than they do apart.
fn Users.joint_lines(self, a: Group, b: Group, may_search: Bool) -> Lines? {
  if a.lines == b.lines or @can_adopt(b, a.lines) { return a.lines }
  if @can_adopt(a, b.lines) { return b.lines }
  if not may_search { return none }

  both = a.members + b.members
  apart = @group_bytes(a.members, a.lines.size) + @group_bytes(b.members, b.lines.size)
  if @group_bytes(both, max(a.lines.size, b.lines.size)) > apart { return none }
  lines = try choose.fewest_lines(@axis, @profiles, both)
  if @group_bytes(both, lines.size) <= apart { lines } else { none }
}

// Whether a group can give up its list for one that's stored anyway, at no cost.
fn Users.can_adopt(self, group: Group, lines: Lines) -> Bool {
  values_size = lines.size * group.members.sum(user => @bytes_per_line[user])
  values_size <= @group_bytes(group.members, group.lines.size)
    and group.members.all(user => choose.suits(@axis, @profiles, user, lines))
}

// Groups the users that have the same lines, in the order that they first appear.
pub fn groups_of(lines_by_user: [Lines]) -> List<Group> {
  var members = Map<Lines, List<Size>>()
  for user, lines in lines_by_user { members.get_or_insert(lines, []).push(user) }
  members.map((lines, users) => Group { members: users, lines })
}
