// The last stage of the search, which moves tables to their bare axes. Those have only their ends
// and their essential values.
//
// They can be enough for a table that flickers, though none of its axes could lose a line while the
// others kept theirs. So a search of one axis at a time doesn't find them.
part of thin

// Takes only moves that lower the plan's cost, so it ends, and never makes the file larger. Tidying
// after a move can make another one pay.
fn Job.try_bare_axes(self, edit plan: Plan) {
  suited = @tables_suited_by_bare_axes(plan)
  while @move_each_to_bare(edit plan, suited) or @move_all_to_bare(edit plan, suited) {
    @tidy(edit plan)
  }
}

fn Job.bare_lines(self, table: Size) -> List<Lines> {
  @grids[table].axes.map(axis => {
    last = axis.ticks.size - 1
    all_lines(axis).filter(line => line == 0 or line == last or axis.ticks[line].is_essential)
  })
}

// Returns the positions of the tables that are within their tolerances on their bare axes. A table
// that's on them already needs no check.
fn Job.tables_suited_by_bare_axes(self, plan: Plan) -> List<Size> {
  parallel.filter(List.filled_by(@grids.size, at => Size(at)), at => {
    bare = @bare_lines(at)
    plan.kept[at] == bare or is_enough(@grids[at], bare, @file.tables[at].tolerance)
  })
}

// Whether a table is within its tolerance when it keeps only these lines.
fn is_enough(grid: Grid, kept: [Lines], tolerance: u32) -> Bool {
  axes = List.filled_by(kept.size, d => with_lines(grid.axes[d], kept[d]))
  thinned = Grid { axes, values: kept_values(grid, kept) }
  for index, sample in profiles.interpolate(grid, kept) {
    // Exact arithmetic is slow, so it only decides where rounding has left a doubt.
    is_within = sample.is_within(tolerance) else audit.is_within_at(grid, thinned, index, tolerance)
    if not is_within { return false }
  }

  true
}

// Moves each suited table whose move alone saves bytes, and returns whether any moved. Weighing the
// whole file for each would take too long with many tables, so it weighs only what a move changes.
//
// Bare axes mean fewer values, so a move that only breaks even has paid for a new list. It's left
// alone, since a table gets its own axis only when that saves space.
fn Job.move_each_to_bare(self, edit plan: Plan, suited: [Size]) -> Bool {
  var users = ListUsers.new(@file, plan), has_moved = false
  for at in suited {
    (axes, bare) = (@file.tables[at].axes, @bare_lines(at))
    if @bytes_saved(users, axes, plan.kept[at], bare) <= 0 { continue }
    users.move_table(axes, plan.kept[at], bare)
    plan.kept[at] = bare
    has_moved = true
  }

  has_moved
}

// Moves all of the suited tables at once if that's better, and returns whether it was. Together
// they can pay for new lists that none could alone.
//
// They can free more lists than they add, too. This weighs the whole file, so it goes by `cost` as
// the rest of the search does: of two files of one size, the one with fewer lists is better.
fn Job.move_all_to_bare(self, edit plan: Plan, suited: [Size]) -> Bool {
  var moved = copy plan
  for at in suited { moved.kept[at] = @bare_lines(at) }
  if moved == plan or @cost(moved) >= @cost(plan) { return false }
  plan = moved
  true
}

// Returns how much smaller the file would be if a table over these axes changed its lines. A list
// goes with its last user, and a new one is paid for by its first.
fn Job.bytes_saved(self, users: ListUsers, axes: [Size], from: [Lines], to: [Lines]) -> Int {
  var saved = binary.value_size * (value_count(from) - value_count(to))
  for d, axis in axes {
    if from[d] == to[d] { continue }
    name = @file.axes[axis].name
    if users.count(axis, from[d]) == 1 { saved += binary.axis_size(name, from[d].size) }
    if users.count(axis, to[d]) == 0 { saved -= binary.axis_size(name, to[d].size) }
  }

  saved
}

fn value_count(kept: [Lines]) -> Int {
  var count = 1
  for lines in kept { count *= lines.size }
  count
}

// How many tables use each list of a plan. A list is known by its original axis and its lines.
type ListUsers { counts: Map<(Size, Lines), Int> }

fn ListUsers.new(file: TableFile, plan: Plan) -> ListUsers {
  var counts = Map<(Size, Lines), Int>()
  for at, table in file.tables {
    for d, axis in table.axes { counts.increment((axis, plan.kept[at][d])) }
  }

  ListUsers { counts }
}

fn ListUsers.count(self, axis: Size, lines: Lines) -> Int { @counts.get((axis, lines)) else 0 }

fn ListUsers.move_table(edit self, axes: [Size], from: [Lines], to: [Lines]) {
  for d, axis in axes {
    @counts.get_or_insert((axis, from[d]), 0) -= 1
    @counts.increment((axis, to[d]))
  }
}
