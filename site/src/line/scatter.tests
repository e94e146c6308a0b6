// From left to right, the quarters are bare, a quarter dark, half dark and black.
fn stripes() -> Tones { Tones.of((column, _) => [0.0, 0.25, 0.5, 1.0][column / 80]) }

test "each part of the sheet gets points by the square of its darkness" {
  points = scatter(stripes(), 50)

  // A black quarter is 1000 by 5000, which has room for 20 by 100 points.
  for quarter, expected in [0, 125, 500, 2000] {
    count = points.count(point => min(point.x / 1000, 3) == quarter)
    expect (count - expected).abs() <= 2 + expected / 50
  }

  expect points.all(point => point.x >= 1000)
  expect (points.size - 2625).abs() <= 1
}

test "bare paper gets no points" { expect scatter(Tones.of((_, _) => 0.0), 10).is_empty() }

test "the walk reaches each cell once" {
  expect winding_walk().size == 128_000 and Set.of(winding_walk()).size == 128_000
}
