import ./samples
import ./text_form

test scale {
  10, 0                 => 1
  10, 9                 => 1
  10, 19                => 1
  10, 20                => 2
  10, 30                => 3
  4, 30                 => 1
  4, 124                => 4
  4, 125                => 5
  1, 0                  => 1
  1, 99                 => 1
  1, 200                => 2
  0, 0                  => 0
  0, 100                => 0
  0, 10_000             => 0
  42_949_672, 10_000    => 4_294_967_200
  42_949_673, 10_000    => 4_294_967_295
  4_294_967_295, 0      => 1
  4_294_967_295, 99     => 4_252_017_622
  4_294_967_295, 10_000 => 4_294_967_295
}

fn two_tables(lift: Str, drag: Str) -> TableFile {
  text_form.parse(
    "axis x 0 1\ntable lift over x within {lift}\n1 2\ntable drag over x within {drag}\n3 4"
  )
}

test "each table that isn't held is scaled, to its own last decimal place" {
  file = two_tables("0.10", "0.004")
  expect apply(file, 39, []) == two_tables("0.03", "0.001")
  expect apply(file, 0, ["lift"]) == two_tables("0.10", "0.001")
  expect apply(file, 250, ["drag", "drag"]) == two_tables("0.25", "0.004")
  expect apply(file, 250, ["drag", "lift"]) == file
}

test "level 100 changes nothing" (seed: u64) {
  file = samples.random_file(seed)
  expect apply(file, 100, []) == file
}

test "the text form can hold the tolerances of any level" (seed: u64, level: Level) {
  file = apply(samples.random_file(seed), level, [])
  expect text_form.parse(text_form.show(file)) == file
}
