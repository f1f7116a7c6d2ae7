// A table as seen along one of its axes, with its other axes already thinned.
//
// Each grid line of that axis has one sample for each original grid point on it. A sample says what
// the table would give there if the line were kept, and what it ought to give.
import ./lookup { Grid }
import ./tables { Axis }

// The search counts values in grains, this many to a step. It divides by every number up to 16 and
// by 10,000, so most interpolated values are exact, and the difference of two 33-bit values fits an
// Int.
pub const grains_per_step = 720_720_000

// The positions on an axis of the lines that are kept. They rise, and include both ends.
pub type Lines = List<Size>

// The interpolated value is from `low` to `high` grains. Rounding never makes it look better than
// it is.
pub data Sample { low: Int, high: Int, original: Int }

// Whether the error is within a tolerance that's given in steps, or none if rounding leaves a
// doubt.
pub fn Sample.is_within(self, tolerance: u32) -> Bool? {
  limit = Int(tolerance) * grains_per_step
  (least, most) = (@low - @original, @high - @original)
  if least > limit or most < -limit { return false }
  if least >= -limit and most <= limit { true } else { none }
}

// `limit` is the largest error that's allowed, in grains.
pub type Profile { samples: List<Sample>, pub readonly width: Size, pub readonly limit: Int }

// `kept` has the lines of each of the grid's axes. Those of the axis `along` are ignored.
pub fn Profile.new(grid: Grid, kept: [Lines], along: Size, limit: Int) -> Profile {
  count = grid.axes[along].ticks.size
  by_line = gather_lines(interpolate(grid, kept, along), count, stride(grid, along))
  Profile { samples: by_line, width: grid.values.size / count, limit }
}

// Returns a sample for each grid point, when each axis but `except` has only its kept lines.
pub fn interpolate(grid: Grid, kept: [Lines], except: Size? = none) -> List<Sample> {
  var samples = grid.values.map(value => {
    exact = Int(value) * grains_per_step
    Sample { low: exact, high: exact, original: exact }
  })

  // Interpolating along one axis after another is the same as interpolating in a cell.
  for d, axis in grid.axes {
    if d != except { fill_gaps(edit samples, axis, kept[d], stride(grid, d)) }
  }

  samples
}

pub fn Profile.line(self, at: Size) -> [Sample] { @samples[at * @width..(at + 1) * @width] }

// How far apart two neighbors along this axis are stored.
fn stride(grid: Grid, d: Size) -> Size {
  var size: Size = 1
  for axis in grid.axes[d + 1..] { size *= axis.ticks.size }
  size
}

// Replaces the samples on each removed line by interpolating between the kept lines around it.
fn fill_gaps(edit samples: [Sample], axis: Axis, kept: Lines, stride: Size) {
  for block in 0..samples.size by stride * axis.ticks.size {
    for gap in 1..kept.size {
      (first, last) = (kept[gap - 1], kept[gap])
      span = axis.distance(first, last)
      for line in first + 1..last {
        run = axis.distance(first, line)
        for at in block..block + stride {
          (from, to) = (samples[at + first * stride], samples[at + last * stride])
          edit sample = samples[at + line * stride]
          sample.low = between(from.low, to.low, run, span, :floor)
          sample.high = between(from.high, to.high, run, span, :ceiling)
        }
      }
    }
  }
}

inline fn between(from: Int, to: Int, run: Int, span: Int, rounding: Round) -> Int {
  from + ((to - from).mul_div(run, span, rounding) else panic("a line is inside its gap"))
}

// Reorders the samples so that those of each line are together.
fn gather_lines(samples: [Sample], count: Size, stride: Size) -> List<Sample> {
  var gathered = List<Sample>()
  gathered.reserve(samples.size)
  for line in 0..count {
    for start in line * stride..samples.size by stride * count {
      gathered.extend(samples[start..start + stride])
    }
  }

  gathered
}
