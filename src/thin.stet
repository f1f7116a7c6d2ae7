// Thins a whole file, one axis at a time.
//
// An axis that went first with the whole tolerance would leave none for the others, so the first
// round gives each of a table's axes an equal part. Later rounds spend what's left, until one gains
// nothing. The best of several such attempts is then tidied, in the same way. Each choice is
// measured against the original values, so errors never pile up.
//
// The last stage, in bare.stet, moves tables to their bare axes wherever those are enough and make
// the file smaller.
part bare

import parallel
import ./audit
import ./binary
import ./lookup { Grid }
import ./profiles { Lines, Profile, grains_per_step }
import ./sharing { Group, Users }
import ./tables { Axis, Table, TableFile }

// One table's use of an axis.
type Use { table: Size, dimension: Size }

// The original file, and what's worked out from it once. `uses` has a list for each axis.
type Job { file: read TableFile, grids: List<Grid>, uses: List<List<Use>> }

// The lines that each table keeps on each of its axes.
type Plan { kept: List<List<Lines>> }

type Order = first_to_last | last_to_first
type Allowance = equal_parts(Order) | whole_tolerance

// What a round tries for each axis, besides one list for all of its tables.
type Lists =
  | shared_only  // nothing else
  | own_allowed  // joining the lists that it has, and joining a list for each table
  | tidied       // small changes to the lists that it has

// Which is best depends on the data, so all are tried. Those that start by sharing make sure that
// giving tables their own axes never ends up worse than not doing so.
const attempts: List<(Order, Lists)> = [
  (:first_to_last, :shared_only),
  (:last_to_first, :shared_only),
  (:first_to_last, :own_allowed),
  (:last_to_first, :own_allowed),
]

pub fn thin(file: TableFile) -> TableFile {
  job = Job.new(file)
  var plan = job.best_attempt()
  job.try_bare_axes(edit plan)
  job.apply(plan)
}

fn Job.new(file: TableFile) -> Job {
  var uses = List.filled(file.axes.size, List<Use>())
  for at, table in file.tables {
    for dimension, axis in table.axes { uses[axis].push(Use { table: at, dimension }) }
  }

  Job { file, grids: List.filled_by(file.tables.size, at => lookup.grid_of(file, at)), uses }
}

// Returns the size of a plan's file and then its count of lists, so that sharing wins ties.
fn Job.cost(self, plan: Plan) -> (Int, Int) {
  thinned = @apply(plan)
  (binary.file_size(thinned), thinned.axes.size)
}

fn Job.best_attempt(self) -> Plan {
  plans = parallel.map(attempts, ((order, start)) => @search(order, start))
  var best = copy plans.min_by(plan => @cost(plan)) else panic("there's more than one attempt")
  @tidy(edit best)
  best
}

fn Job.search(self, order: Order, start: Lists) -> Plan {
  var plan = @first_plan(order, start)
  while @round(edit plan, order, :whole_tolerance, :own_allowed) {}
  plan
}

fn Job.first_plan(self, order: Order, lists: Lists) -> Plan {
  var plan = Plan { kept: @grids.map(grid => grid.axes.map(axis => all_lines(axis))) }
  _ = @round(edit plan, order, :equal_parts(order), lists)
  if lists is :shared_only {
    while @round(edit plan, order, :whole_tolerance, lists) {}
  }

  plan
}

fn Job.tidy(self, edit plan: Plan) {
  while @round(edit plan, :first_to_last, :whole_tolerance, :tidied) {}
}

fn all_lines(axis: Axis) -> Lines { List.filled_by(axis.ticks.size, line => Size(line)) }

// Returns whether the plan got better.
fn Job.round(self, edit plan: Plan, order: Order, allowance: Allowance, lists: Lists) -> Bool {
  var is_better = false
  for turn in 0..@uses.size {
    at = if order is :first_to_last { turn } else { @uses.size - 1 - turn }
    if @uses[at].is_empty() or not can_thin(@file.axes[at]) { continue }
    if @improve_axis(edit plan, at, allowance, lists) { is_better = true }
  }

  is_better
}

fn can_thin(axis: Axis) -> Bool {
  any line in 1..axis.ticks.size - 1 { not axis.ticks[line].is_essential }
}

// Chooses one axis's lines afresh, and returns whether that was better than what the plan had.
fn Job.improve_axis(self, edit plan: Plan, at: Size, allowance: Allowance, lists: Lists) -> Bool {
  uses = @uses[at]
  users = Users {
    axis: @file.axes[at],
    profiles: uses.map(use => {
      Profile.new(@grids[use.table], plan.kept[use.table], use.dimension, @limit(use, allowance))
    }),
    bytes_per_line: uses.map(use => plan.bytes_per_line(use)),
  }

  current = plan.groups(uses)
  var candidates = List<List<Group>>()
  if users.all_together() is some(together) { candidates.push(together) }
  if lists is :own_allowed and uses.size > 1 {
    candidates.push(users.merge(current))
    candidates.push(users.merge(users.all_apart(current)))
  }

  if lists is :tidied and uses.size > 1 { candidates.push(users.tidy(current)) }

  best = candidates.min_by(groups => users.cost(groups)) else return false
  if users.cost(best) >= users.cost(current) { return false }
  for group in best {
    for user in group.members {
      plan.kept[uses[user].table][uses[user].dimension] = group.lines
    }
  }

  true
}

fn Plan.groups(self, uses: [Use]) -> List<Group> {
  sharing.groups_of(uses.map(use => @kept[use.table][use.dimension]))
}

// Returns the size of the values that a table stores for each line that it keeps on this axis.
fn Plan.bytes_per_line(self, use: Use) -> Int {
  var bytes = binary.value_size
  for dimension, lines in @kept[use.table] {
    if dimension != use.dimension { bytes *= lines.size }
  }

  bytes
}

// Returns the largest error, in grains, that a table may have once this axis has had its turn. It
// never falls from one turn to the next, so the lines that the table has are always within it.
fn Job.limit(self, use: Use, allowance: Allowance) -> Int {
  table = @file.tables[use.table]
  :equal_parts(order) = allowance else return Int(table.tolerance) * grains_per_step

  this = table.axes[use.dimension]
  thinnable = table.axes.filter(at => can_thin(@file.axes[at]))
  turns = thinnable.count(at => if order is :first_to_last { at <= this } else { at >= this })
  grains_per_step * turns / thinnable.size * table.tolerance
}

// Each original axis keeps its position in the file, and any extra lists come after them all.
fn Job.apply(self, plan: Plan) -> TableFile {
  var axes = copy @file.axes
  var tables = List.filled_by(@grids.size, at => Table {
    ..@file.tables[at],
    values: kept_values(@grids[at], plan.kept[at]),
  })

  for at, uses in @uses {
    for rank, group in plan.groups(uses) {
      axis = with_lines(@file.axes[at], group.lines)
      if rank == 0 {
        axes[at] = axis
      } else {
        for user in group.members {
          tables[uses[user].table].axes[uses[user].dimension] = axes.size
        }

        axes.push(axis)
      }
    }
  }

  TableFile { axes, tables, is_thinned: true }
}

fn with_lines(axis: Axis, lines: Lines) -> Axis {
  Axis { name: axis.name, places: axis.places, ticks: lines.map(line => axis.ticks[line]) }
}

fn kept_values(grid: Grid, kept: [Lines]) -> List<i32> {
  var indexes: List<Int> = [0]
  for d, axis in grid.axes {
    indexes = indexes.flat_map(row => kept[d].map(line => row * axis.ticks.size + line))
  }

  indexes.map(index => grid.values[index])
}
