import ./scatter { scatter }

fn after_rounds(rounds: Int, tones: Tones) -> List<Point> {
  var points = scatter(tones, 80)
  for _ in 0..rounds { points = spaced_targets(points, tones) }
  points
}

fn gaps(points: [Point]) -> List<F64> {
  near = neighbors_of(points, 1)
  List.filled_by(points.size, id => rough_distance(points[id], points[near[id][0]]))
}

test "on an even gray, every point ends up about a gap from its nearest neighbor" {
  gray = Tones.of((_, _) => 0.5)
  expect gaps(after_rounds(0, gray)).any(gap => gap < 40.0)
  expect gaps(after_rounds(20, gray)).all(gap => 110.0 < gap < 200.0)
}

test "spacing keeps the crowd in the shadow, and keeps off bare paper" {
  tones = Tones.of((column, _) => if column < 80 { 0.0 } else if column < 240 { 0.3 } else { 0.9 })
  points = after_rounds(20, tones)
  expect points.all(point => point.x >= 1000)

  // The shadow is owed 633 points, and the rest 141.
  expect 600 < points.count(point => point.x >= 3000) < 700
}
