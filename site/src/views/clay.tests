test "each wash covers the cells that reach its level, and bare paper gets none" {
  tones = Tones.of((column, row) => match (column, row) {
    (10..=19, 4) => 0.1
    (20..=29, 4) | (319, 6) => 1.0
    else => 0.0
  })

  paths = washes(tones)
  expect paths[..2].all(path => path == "M10 5H30M319 7H320")
  expect paths[2..].all(path => path == "M20 5H30M319 7H320")
}
