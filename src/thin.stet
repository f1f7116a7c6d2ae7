// Thins a whole file, one axis at a time.
//
// An axis that went first with the whole tolerance would leave none for the others, so the first
// round gives each of a table's axes an equal part. Later rounds spend what's left, until one gains
// nothing. Each choice is measured against the original values, so errors never pile up.
import parallel
import ./binary
import ./choose
import ./lookup { Grid }
import ./profiles { Lines, Profile, fine }
import ./tables { Axis, Table, TableFile }

// One table's use of an axis.
type Use { table: Size, dimension: Size }

// The original file, and what's worked out from it once. `users` has a list for each axis.
type Job { file: read TableFile, grids: List<Grid>, users: List<List<Use>> }

// The lines that each table keeps on each of its axes.
type Plan { kept: List<List<Lines>> }

type Order = first_to_last | last_to_first
type Allowance = equal_parts(Order) | whole_tolerance

pub fn thin(file: TableFile) -> TableFile {
  job = Job.new(file)
  results = parallel.map(Order.all, order => job.apply(job.search(order)))
  results.min_by(thinned => binary.file_size(thinned)) else panic("there's more than one attempt")
}

fn Job.new(file: TableFile) -> Job {
  var users = List.filled(file.axes.size, List<Use>())
  for at, table in file.tables {
    for dimension, axis in table.axes { users[axis].push(Use { table: at, dimension }) }
  }

  Job { file, grids: file.tables.map(table => lookup.grid_of(file, table)), users }
}

fn Job.search(self, order: Order) -> Plan {
  var plan = Plan { kept: @grids.map(grid => grid.axes.map(axis => all_lines(axis))) }
  _ = @round(edit plan, order, :equal_parts(order))
  while @round(edit plan, order, :whole_tolerance) {}
  plan
}

fn all_lines(axis: Axis) -> Lines { List.filled_by(axis.ticks.size, line => Size(line)) }

// Returns whether the plan got better.
fn Job.round(self, edit plan: Plan, order: Order, allowance: Allowance) -> Bool {
  var is_better = false
  for step in 0..@users.size {
    at = if order is :first_to_last { step } else { @users.size - 1 - step }
    if @users[at].is_empty() or not can_thin(@file.axes[at]) { continue }
    if @improve_axis(edit plan, at, allowance) { is_better = true }
  }

  is_better
}

fn can_thin(axis: Axis) -> Bool {
  any line in 1..axis.ticks.size - 1 { not axis.ticks[line].is_essential }
}

// Chooses one axis's lines afresh, and returns whether that was better than what the plan had.
fn Job.improve_axis(self, edit plan: Plan, at: Size, allowance: Allowance) -> Bool {
  users = @users[at]
  views = users.map(use => {
    Profile.new(@grids[use.table], plan.kept[use.table], use.dimension, @limit(use, allowance))
  })

  everyone = List.filled_by(users.size, user => Size(user))
  lines = choose.fewest_lines(@file.axes[at], views, everyone) else return false
  if lines.size >= plan.kept[users[0].table][users[0].dimension].size { return false }
  for use in users { plan.kept[use.table][use.dimension] = lines }
  true
}

// Returns the largest error that a table may have once this axis has had its turn. It never falls
// from one turn to the next, so the lines that the table already has are always within it.
fn Job.limit(self, use: Use, allowance: Allowance) -> Int {
  table = @file.tables[use.table]
  :equal_parts(order) = allowance else return Int(table.tolerance) * fine

  this = table.axes[use.dimension]
  thinnable = table.axes.filter(at => can_thin(@file.axes[at]))
  turns = thinnable.count(at => if order is :first_to_last { at <= this } else { at >= this })
  fine * turns / thinnable.size * table.tolerance
}

fn Job.apply(self, plan: Plan) -> TableFile {
  var axes = copy @file.axes
  for at, users in @users {
    use = users.first() else continue
    axes[at] = with_lines(@file.axes[at], plan.kept[use.table][use.dimension])
  }

  tables = List.filled_by(@grids.size, at => Table {
    ..@file.tables[at],
    values: kept_values(@grids[at], plan.kept[at]),
  })

  TableFile { axes, tables, is_thinned: true }
}

fn with_lines(axis: Axis, lines: Lines) -> Axis {
  Axis { name: axis.name, places: axis.places, ticks: lines.map(line => axis.ticks[line]) }
}

fn kept_values(grid: Grid, kept: [Lines]) -> List<i32> {
  var indexes: List<Int> = [0]
  for d, axis in grid.axes {
    indexes = indexes.flat_map(row => kept[d].map(line => row * axis.ticks.size + line))
  }

  indexes.map(index => grid.values[index])
}
