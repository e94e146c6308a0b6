import random
import ../line/samples { crossed_pairs, points_at }
import ./examples { take_of, triangle }

const square = points_at([(0, 0), (30, 0), (30, 30), (0, 30)])

fn text_of(points: [Point], order: [Int], first_length: Int = 1_000_000) -> Text {
  json.encode(Stored { choices: Choices {}, points, order, first_length })
}

test "a take reads back as it was, with any choices" (choices: Choices) {
  expect Take.from_text(triangle(1, choices: choices).text()) == triangle(1, choices: choices)
}

test "the text that this version stores goes on opening" {
  text = `{"choices":{"detail":"sketch"},"points":[{"x":0,"y":0},{"x":0,"y":40},{"x":30,"y":0}],`
    + `"order":[0,2,1],"first_length":150000}`
  kept = Take.from_text(text) else panic("that take is sound")
  expect kept.plot.tour.stops() == points_at([(0, 0), (30, 0), (0, 40)])
  expect kept.choices == Choices { detail: :sketch } and kept.first_length == 150_000
}

test "a take that's cut short anywhere, or has a number out of range, is damaged" {
  text = take_of(square).text()
  for size in 0..text.size { expect Take.from_text(text[..size]) is none }
  expect Take.from_text(text.replace(`"x":30`, `"x":4001`)) is none
  expect Take.from_text(text.replace(`"smile":60`, `"smile":101`)) is none
}

test "a line that crosses itself, or misses or repeats a point, is damaged" {
  expect Take.from_text(text_of(square, [0, 1, 2, 3])) is not none
  expect Take.from_text(text_of(square, [0, 2, 1, 3])) is none
  expect Take.from_text(text_of(square, [0, 1, 2])) is none
  expect Take.from_text(text_of(square, [0, 1, 2, each(2, 4, -1)])) is none
  expect Take.from_text(text_of(square + [square[0]], [0, 1, 2, 3, 4])) is none
  expect Take.from_text(text_of(square[..2], [0, 1])) is none
  expect Take.from_text(text_of([], [])) is none
}

test "a line can't be longer than its tangle was" {
  expect Take.from_text(text_of(square, [0, 1, 2, 3], first_length: 120_000)) is not none
  expect Take.from_text(text_of(square, [0, 1, 2, 3], first_length: 119_999)) is none
}

test "stored points are a take just if the slow model finds no fault in their line" (seed: u16) {
  var rng = random.new(seed)
  stops = List.filled_by(3 + rng.below(4), _ => Point { x: rng.below(4), y: rng.below(4) })
  is_sound = Set.of(stops).size == stops.size and crossed_pairs(stops).is_empty()
  kept = Take.from_text(text_of(stops, List.filled_by(stops.size, id => id)))
  expect (kept is not none) == is_sound
  if kept is some(found) { expect found.plot.tour.stops() == stops }
}

test "the same line has the same stops in the same order, however its points are listed" {
  kept = take_of(square)
  relisted = Take.from_text(text_of(square.reversed(), [3, 2, 1, 0])) else panic("it's sound")
  expect kept.is_same_as(Choices {}, relisted.plot)
  expect not kept.is_same_as(Choices { detail: :study }, kept.plot)
  expect not kept.is_same_as(Choices {}, take_of(square.reversed()).plot)
}
