import ./geometry { Point }
import ./samples { crossed_pairs, knot, points_at, random_points }

// A dark disk on a pale ground.
fn disk(middle_column: Int) -> Tones {
  Tones.of((column, row) => if F64(column - middle_column).hypot(F64(row - 200)) < 70.0 {
    0.9
  } else {
    0.15
  })
}

fn finish(edit portrait: Portrait, tones: Tones) -> Plot {
  for _ in 0..500 {
    if portrait.plot() is some(plot) { return copy plot }
    portrait.grow(tones)
  }

  panic("the portrait was never finished")
}

fn started(tones: Tones) -> Portrait {
  var portrait = Portrait(Stipple())
  portrait.regrow(tones, 60)
  portrait
}

test "a portrait grows into a line that's shorter than its first tangle" {
  var portrait = started(disk(160))
  plot = finish(edit portrait, disk(160))
  expect plot.tour.size() == started(disk(160)).stipple.points.size
  expect portrait.stage is :finished(_, first_length) and plot.tour.length < first_length * 9 / 10
}

test "a frozen area keeps its points while the rest follow a new picture" {
  var portrait = started(disk(100))
  _ = finish(edit portrait, disk(100))
  portrait.freeze(Area { center: Point { x: 1250, y: 2500 }, radius: 300 })
  expect portrait.plot() is not none
  frozen = portrait.stipple.frozen_points()
  expect frozen.size > 50

  portrait.regrow(disk(230), 60)
  expect portrait.plot() is none
  stops = finish(edit portrait, disk(230)).tour.stops()
  expect frozen.all(point => stops.has(point)) and portrait.stipple.frozen_points() == frozen

  // On the right half, the disk is now owed 541 points and the ground 48.
  expect 579 <= stops.count(point => point.x > 2000) <= 599
}

test "a tangle that no move can undo is spaced again, and is never offered as a plot" {
  var stipple = Stipple()
  stipple.replace_free(points_at([(100, 900), (200, 900), (300, 900), (400, 900), (500, 900)]))
  var stage = Stage.untangling(tangle_of(join(stipple))), retries_left: Size = 1
  while stage is :untangling(tangle) { stage = untangle(tangle, edit retries_left) }
  expect stage is :spacing(_) and retries_left == 0
}

// Grows a portrait of just these points, which are all frozen.
fn grown_from_frozen(points: [Point]) -> Portrait {
  var stipple = Stipple()
  stipple.replace_free(points)
  for point in points { stipple.freeze(Area { center: point, radius: 80 }) }
  var portrait = Portrait(stipple)
  for _ in 0..400 { portrait.grow(gray) }
  portrait
}

const gray = Tones.of((_, _) => 0.5)

test "points in a row aren't joined, and one that's just out of it is enough" {
  row = points_at([(100, 900), (300, 1000), (200, 950), (500, 1100), (400, 1050)])
  count = each(0..=5)
  expect grown_from_frozen(row[..count]).stage is :unjoinable
  expect (grown_from_frozen(row[..count] + points_at([(250, 1000)])).plot() is none) == (count < 2)
}

test "a frozen knot is given up on, and a new scatter gets its retries back" {
  var portrait = grown_from_frozen(knot)
  expect portrait.stage is :knotted(tangle) and tangle.crossings.size == 1
  expect not portrait.is_growing() and portrait.plot() is none
  portrait.regrow(gray, 100)
  expect portrait.is_growing() and portrait.retries_left == most_retries
}

type Few = Int where 0 <= it <= 9

test "a few frozen points end as a line with no crossings, or at a dead end" (
  seed: u16,
  count: Few,
) {
  set_time_limit(120s)
  stretch = each(1, 400)
  points = random_points(seed, count, 4).map(it => Point { x: it.x * stretch, y: it.y })
  portrait = grown_from_frozen(points)
  expect portrait.stipple.points == points and not portrait.is_growing()
  if portrait.plot() is some(plot) { expect crossed_pairs(plot.tour.stops()).is_empty() }

  // A knot takes strokes that are all but in line, which only the stretched grid has.
  expect stretch == 400 or portrait.stage is not :knotted(_)
}

test "the same knot comes out on a retry if its points are free" {
  var stipple = Stipple()
  stipple.replace_free(knot)
  var portrait = Portrait { stipple, stage: :joining(join(stipple), 0) }
  plot = finish(edit portrait, gray)
  expect plot.tour.size() == knot.size and portrait.retries_left == most_retries - 1
}
