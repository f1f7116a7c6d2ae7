// Scales a file's tolerances. A level is a whole percent of the tolerances that the input has.
import ./tables { Table, TableFile }

pub const unchanged = 100
pub const highest = 10_000

pub type Level = Int where 0 <= it <= highest

// Returns the file with the tolerances that it has at a level. The tables that are named in `held`
// keep their own.
pub fn apply(file: TableFile, level: Level, held: [Text]) -> TableFile {
  tables = file.tables.map(table => Table {
    ..table,
    tolerance: if held.has(table.name) { table.tolerance } else { scale(table.tolerance, level) },
  })

  TableFile { ..file, tables }
}

// Rounds down, and stops at the largest tolerance that the format stores.
fn scale(tolerance: u32, level: Level) -> u32 {
  u32(min(Int(tolerance) * level / 100, u32.max_value()))
}
