import math { tau }
import random
import ./crossings { find_crossings }
import ./samples { random_points, tour_of }

fn untangled(take tour: Tour) -> Tour {
  var search = Search(tour)
  loop {
    while not search.is_idle() { search.shorten(edit tour, 100) }
    if not search.uncross(edit tour, find_crossings(tour)) { return tour }
  }
}

type Count = Int where 0 <= it <= 150

test "a random tangle comes out with no crossings" (seed: u16, count: Count) {
  left = find_crossings(untangled(tour_of(random_points(seed, count, 4000))))

  // A loop through two points can only come back the way it went.
  expect left.size == if count == 2 { 1 } else { 0 }
}

test "so does one on a small grid, where many points are in line" (seed: u16) {
  expect find_crossings(untangled(tour_of(random_points(seed, 60, 9)))).is_empty()
}

test "points on a circle end up in order round it" {
  var points = List.filled_by(40, i => {
    angle = tau * F64(i) / 40.0
    Point.nearest(2000.0 + 1000.0 * angle.cos(), 2000.0 + 1000.0 * angle.sin())
  })

  shortest = tour_of(points).length
  var rng = random.new(3)
  rng.shuffle(edit points)
  expect untangled(tour_of(points)).length == shortest
}

// The shortest tour of n random points in an area A is about 0.73 √(n A) at this size.
test "a thousand random points come within a tenth of the shortest tour" {
  length = F64(untangled(tour_of(random_points(7, 1000, 4000))).length) / 1000.0
  expect length < 1.1 * 0.73 * (1000.0 * 4000.0 * 4000.0).sqrt()
}

test "a move saves just what its proposal said" (seed: u16) {
  var tour = tour_of(random_points(seed, 12, 4000))
  before = tour.length
  proposal = three_way(tour, each(0, 2), each(3, 6), each(7, 11))
  is_kept = tour.try_move(proposal.move)
  expect if is_kept {
    (F64(before - tour.length) / 1000.0).is_near(proposal.gain, 0.01)
  } else {
    proposal.gain < 0.01
  }
}
