// Scales a file's tolerances. A level is a whole percent of the tolerances that the input has.
part proofs/levels

import ./layout
import ./lookup { grid_of }
import ./tables { Table, TableFile }

pub const unchanged = 100
pub const highest = 10_000

// A tolerance is counted in steps of its table's last decimal place.
const one_step = 1

pub type Level = Int where 0 <= it <= highest

// Returns the file with the tolerances that it has at a level. The tables that are named in `held`
// keep their own.
pub fn apply(file: TableFile, level: Level, held: [Text]) -> TableFile {
  claim is_at_level(file, result, level, held)
  claim if level == 100 { result == file }

  tables = file.tables.map(table => Table {
    ..table,
    tolerance: if held.has(table.name) { table.tolerance } else { scale(table.tolerance, level) },
  })

  TableFile { ..file, tables }
}

// Rounds down, and stays between one step and the largest tolerance that the format stores.
fn scale(tolerance: u32, level: Level) -> u32 {
  // One step would be looser than any percent of zero, so an exact table stays exact.
  if tolerance == 0 { return 0 }
  u32((Int(tolerance) * level / 100).clamp(one_step, u32.max_value()))
}

// `scaled` has the tolerances of this level, and is otherwise the same as `file`.
pub spec fn is_at_level(file: TableFile, scaled: TableFile, level: Int, held: [Text]) -> Bool {
  scaled.axes == file.axes
    and scaled.is_thinned == file.is_thinned
    and scaled.tables.size == file.tables.size
    and every at, was in file.tables { is_table_at_level(was, scaled.tables[at], level, held) }
}

spec fn is_table_at_level(was: Table, now: Table, level: Int, held: [Text]) -> Bool {
  hundredths = was.tolerance * if held.has(was.name) { 100 } else { level }
  now == Table { ..was, tolerance: now.tolerance }
    and if was.tolerance > 0 and hundredths < 100 {
      now.tolerance == 1
    } else {
      100 * now.tolerance <= hundredths
        and (hundredths < 100 * (now.tolerance + 1) or now.tolerance == 0xFFFF_FFFF)
    }
}

// No tolerance is above this percent of what it was, apart from the held ones, which are the same.
pub spec fn is_no_looser(was: TableFile, now: TableFile, percent: Int, held: [Text]) -> Bool {
  now.tables.size == was.tables.size and every at, table in was.tables {
    if held.has(table.name) {
      now.tables[at].tolerance == table.tolerance
    } else {
      100 * now.tables[at].tolerance <= percent * table.tolerance
    }
  }
}

// Each tolerance that has been tightened is still at least one in its table's last decimal place.
pub spec fn stops_at_one_step(was: TableFile, now: TableFile) -> Bool {
  now.tables.size == was.tables.size and every at, table in was.tables {
    if now.tables[at].tolerance < table.tolerance { now.tables[at].tolerance >= 1 }
  }
}
