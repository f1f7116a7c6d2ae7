// Thins a file at one level, and audits the result. The search isn't proved, so it only proposes a
// file, and all that's claimed of that file rests on the audit.
import ./audit
import ./binary
import ./fit
import ./layout
import ./levels { Level }
import ./lookup { grid_of }
import ./tables { TableFile }
import ./thin

// A new file that has passed the audit, and its error at each original grid point.
pub data Checked { bytes: List<u8>, thinned: TableFile, errors: List<List<Int>> }

// Panics rather than return a file that breaks a promise.
pub fn thin_at(original: TableFile, level: Level, held: [Text]) -> Checked {
  claim binary.decode(result.bytes) == result.thinned
  claim result.bytes == layout.file_bytes(result.thinned)
  claim if fit.thinned_size(original, level, held) returns size { result.bytes.size == size }
  claim result.bytes.size <= layout.file_bytes(original).size
  claim audit.keeps_promises(levels.apply(original, level, held), result.thinned)
  claim result.errors.size == original.tables.size == result.thinned.tables.size
  claim every at in 0..result.errors.size {
    audit.are_errors_of(grid_of(original, at), grid_of(result.thinned, at), result.errors[at])
  }

  // Below level 100, one step may be more than the level's share of a tolerance.
  claim levels.is_no_looser(original, result.thinned, max(level, 100), held)
  claim levels.stops_at_one_step(original, result.thinned)

  scaled = levels.apply(original, level, held)
  proof levels.keeps_size(original, scaled, level, held)

  // What's checked is read back from the very bytes that will be saved.
  bytes = binary.encode(thin.thin(scaled))
  thinned = binary.decode(bytes) catch e { panic("the new file can't be read: {e}") }
  errors = audit.check(scaled, thinned) catch e { panic("the new file failed its check: {e}") }
  prove every at in 0..errors.size {
    audit.are_errors_of(grid_of(original, at), grid_of(thinned, at), errors[at])
  } by {
    levels.keeps_grid(original, scaled, level, held, at)
    prove audit.are_errors_of(grid_of(scaled, at), grid_of(thinned, at), errors[at])
  }

  Checked { bytes, thinned, errors }
}
