import ./samples { points_at }

test "the walk starts in the middle, and goes on to the nearest point that's left" {
  var stipple = Stipple()
  stipple.replace_free(points_at([(0, 0), (2300, 2500), (1600, 2500), (2010, 2500), (2400, 2500)]))
  expect join(stipple).order == [3, 1, 4, 2, 0]
}

test "no points make an empty tour" { expect join(Stipple()).size() == 0 }
