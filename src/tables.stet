// Lookup tables and the axes that they share.
//
// Every number is fixed-point: a whole count of steps, where a step is one in the last decimal
// place of its axis or table. With three places, 1250 stands for 1.250.
//
// An interpolated value falls between steps. The search counts it in grains (profiles.stet), and
// the audit and the report count its error in thousandths of a step (audit.stet).

pub const max_places = 9
pub const max_dimensions = 255
pub const max_name_bytes = 255

pub type Places = Int where 0 <= it <= max_places
pub type Name = Text where is_name(it)

// One value on an axis. It's the place of a grid line in each table that uses the axis.
pub data Tick { value: i32, is_essential: Bool = false }

// The name says what the axis measures, so two lists of speeds are both called "speed".
pub data Axis { name: Name, places: Places, ticks: List<Tick> } where is_rising(ticks)

// `axes` are positions in the file's list of axes. `values` has one for each grid point, with the
// last axis changing fastest.
pub data Table { name: Name, places: Places, tolerance: u32, axes: List<Size>, values: List<i32> }

pub data TableFile { axes: List<Axis>, tables: List<Table>, is_thinned: Bool = false }
  where every table in tables { fits(table, axes) }

// The ways in which a table may not fit the rest of its file.
pub type Misfit =
  | repeated_name
  | bad_axis_count
  | unknown_axis
  | repeated_axis
  | too_many_points
  | wrong_value_count(expected: Size, found: Size)

Misfit is Shown {
  fn text(self) -> Text {
    match self {
      :repeated_name => "has the same name as an earlier one"
      :bad_axis_count => "needs 1 to {max_dimensions} axes"
      :unknown_axis => "uses an axis that isn't in the file"
      :repeated_axis => "has two axes with the same name"
      :too_many_points => "has too many grid points"
      :wrong_value_count(expected, found) => "needs {expected} values, but has {found}"
    }
  }
}

// Names are single words, and leave out the two characters that the text form gives a meaning.
pub fn is_name(text: Str) -> Bool {
  1 <= text.size <= max_name_bytes
    and not text.chars.any(c => c is '/' | '#' or c.is_space() or c.is_unsafe_to_print())
}

pub fn is_rising(ticks: [Tick]) -> Bool {
  ticks.size > 0 and every i in 1..ticks.size { ticks[i - 1].value < ticks[i].value }
}

pub fn Axis.distance(self, from: Size, to: Size) -> Int {
  Int(@ticks[to].value) - @ticks[from].value
}

// Whether a table's axes are among these, and it has one value for each of their grid points.
pub fn fits(table: Table, axes: [Axis]) -> Bool {
  1 <= table.axes.size <= max_dimensions
    and table.axes.all(at => at < axes.size)
    and point_count(table.axes.map(at => axes[at])) == table.values.size
}

// Returns how many grid points these axes make, or none if no file could hold so many.
pub fn point_count(axes: [Axis]) -> Size? {
  claim never panics
  claim if result is some(count) {
    count == grid_size(axes)
  } else {
    grid_size(axes) > Size.largest()
  }

  var count: Size = 1
  for at, axis in axes {
    proof prefix_is_smaller(axes, at + 1)
    count = try Size.of(try count.checked_mul(axis.ticks.size))
  }

  count
}

proof fn prefix_is_smaller(axes: [Axis], count: Int) {
  require 0 <= count <= axes.size
  claim grid_size(axes[..count]) <= grid_size(axes)
}

pub spec fn grid_size(axes: [Axis]) -> Int {
  claim result >= 1

  last = axes.last() else return 1
  grid_size(axes[..axes.size - 1]) * last.ticks.size
}

// Builds a file from outside data, and refuses each table that doesn't fit what came before it.
pub type Builder {
  pub readonly axes: List<Axis> = [],
  pub readonly tables: List<Table> = [],
  names: Set<Text> = Set(),
}

pub fn Builder.new() -> Builder { Builder {} }

// Returns the axis's position.
pub fn Builder.add_axis(edit self, take axis: Axis) -> Size {
  @axes.push(axis)
  @axes.size - 1
}

// How many values a table needs, in all and in each row.
pub data Extent { value_count: Size, row_size: Size }

// Returns the extent of a table over these axes, or fails if they don't make a grid.
pub fn Builder.measure(self, used: [Size]) -> Extent fails Misfit {
  if not (1 <= used.size <= max_dimensions) { fail :bad_axis_count }
  if used.any(at => at >= @axes.size) { fail :unknown_axis }
  if Set.of(used.map(at => Text(@axes[at].name))).size < used.size { fail :repeated_axis }
  value_count = point_count(used.map(at => @axes[at])) else fail :too_many_points
  Extent { value_count, row_size: @axes[used[used.size - 1]].ticks.size }
}

pub fn Builder.add_table(edit self, take table: Table) fails Misfit {
  expected = @measure(table.axes).value_count
  if table.values.size != expected { fail :wrong_value_count(expected, table.values.size) }
  if @names.has(table.name) { fail :repeated_name }
  @names.add(table.name)
  @tables.push(table)
}

pub fn Builder.finish(take self, is_thinned: Bool) -> TableFile {
  TableFile { axes: take @axes, tables: take @tables, is_thinned }
}
