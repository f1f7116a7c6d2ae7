// Why what's checked against a scaled file holds for the input too.
part of levels

pub proof fn keeps_grid(file: TableFile, scaled: TableFile, level: Int, held: [Text], at: Size) {
  require is_at_level(file, scaled, level, held), at < file.tables.size
  claim identical(grid_of(scaled, at), grid_of(file, at))
}

pub proof fn keeps_size(file: TableFile, scaled: TableFile, level: Int, held: [Text]) {
  require is_at_level(file, scaled, level, held)
  claim layout.file_bytes(scaled).size == layout.file_bytes(file).size

  tables_keep_their_size(file.tables, scaled.tables, level, held)
}

proof fn tables_keep_their_size(was: [Table], now: [Table], level: Int, held: [Text]) {
  require now.size == was.size
  require every at, table in was { is_table_at_level(table, now[at], level, held) }
  claim now.flat_map(layout.table_bytes).size == was.flat_map(layout.table_bytes).size

  if was.size > 0 {
    tables_keep_their_size(was[..was.size - 1], now[..now.size - 1], level, held)
  }
}
