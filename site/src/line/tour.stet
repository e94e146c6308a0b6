// The line itself: a closed tour of some points, and the one way in which it can be changed.
import ./geometry { Point, Stroke, distance, fine_distance }

part lemmas/tour

// A move replaces at most six strokes, and each is measured up to a tick short. So a move that
// saves this many ticks shortens the real line, and not only the rounded one.
pub const least_saving = 6

// How many parts a tick is cut into, to measure more finely.
pub type Slices = Int where it >= 1

// `order` lists the points by their indexes, as the pen reaches them, and `places` says where each
// point comes in that list. After the last, the pen goes back to the first.
pub type Tour {
  pub readonly points: List<Point>,
  pub readonly order: List<Int>,
  pub readonly places: List<Int>,
  pub readonly length: Int,
}
  claim @order.size == @points.size and @places.size == @points.size
  // Every point is visited, and none is visited twice.
  claim leads_back(@places, @order) and leads_back(@order, @places)
  claim @length == closed_length(@points, @order, 1)
  claim every pub method { is_same_or_shorter(self, old self) }

// The only way for a line to be different is to be shorter, by more than rounding could explain.
pub spec fn is_same_or_shorter(after: Tour, before: Tour) -> Bool {
  after == before
    or (after.points == before.points and after.length <= before.length - least_saving)
}

// Each item of `there` is a position in `back`, which holds that item's own position.
pub spec fn leads_back(there: [Int], back: [Int]) -> Bool {
  every i in 0..there.size { 0 <= there[i] < back.size and back[there[i]] == i }
}

// The length of the stroke that leaves a place in the order. The last one closes the line.
pub spec fn leg(points: [Point], order: [Int], place: Int, slices: Slices) -> Int {
  next = if place + 1 == order.size { 0 } else { place + 1 }
  from = points.get(order.get(place) else -1) else return 0
  to = points.get(order.get(next) else -1) else return 0
  fine_distance(from, to, slices)
}

// The total of the strokes that leave the places in `from..to`.
pub spec fn legs(points: [Point], order: [Int], from: Int, to: Int, slices: Slices) -> Int {
  decreases to - from
  claim result >= 0

  if to <= from {
    0
  } else {
    legs(points, order, from, to - 1, slices) + leg(points, order, to - 1, slices)
  }
}

pub spec fn closed_length(points: [Point], order: [Int], slices: Slices) -> Int {
  legs(points, order, 0, order.size, slices)
}

// The line's length as a finer ruler would give it.
pub spec fn Tour.fine_length(self, slices: Slices) -> Int { closed_length(@points, @order, slices) }

// How many slices of that are lost by rounding each stroke down to a tick.
spec fn Tour.lost(self, slices: Slices) -> Int { @fine_length(slices) - @length * slices }

// Returns none unless `order` names every point exactly once.
pub fn Tour.new(take points: List<Point>, take order: List<Int>) -> Tour? {
  claim if result is some(tour) { tour.points == points and tour.order == order }

  if order.size != points.size { return none }
  places = try places_in(order)
  var length = 0
  for place in 0..order.size {
    length += distance(points[order[place]], points[order[place_after(place, order.size)]])
  }

  Tour { points, order, places, length }
}

fn places_in(order: [Int]) -> List<Int>? {
  claim if result is some(places) {
    places.size == order.size and leads_back(places, order) and leads_back(order, places)
  }

  var places = List.filled(order.size, -1)
  for place, id in order {
    invariant every i in 0..order.size {
      places[i] == -1 or (0 <= places[i] < place and order[places[i]] == i)
    }

    if not (0 <= id < order.size) or places[id] != -1 { return none }
    places[id] = place
  }

  if places.has(-1) { none } else { places }
}

pub fn place_after(place: Int, size: Int) -> Int {
  if place + 1 == size { 0 } else { place + 1 }
}

pub fn Tour.size(self) -> Size { @order.size }

// The point that the pen reaches at a place in the order.
pub fn Tour.stop(self, place: Int) -> Point { @points[@order[place]] }

// The points as the pen reaches them, which is what's drawn and saved.
pub fn Tour.stops(self) -> List<Point> {
  claim result.size == @points.size
  claim every place, point in result { point == @stop(place) }
  claim every id, point in @points { result[@places[id]] == point }

  @order.map(id => @points[id])
}

// The stroke that leaves a place. The last one goes back to the start.
pub fn Tour.stroke(self, place: Int) -> Stroke {
  require 0 <= place < @size()
  claim result.from == @stop(place) and result.to == @stop((place + 1) % @size())

  Stroke { from: @stop(place), to: @stop(place_after(place, @size())) }
}

// The places `from..to`, which may be none at all. The line's first place is never in one, so the
// pen always starts from the same point.
pub data Span { from: Int = 1, to: Int = 1 } where 1 <= from <= to

// A move draws up to three spans backward, one after another. One is enough to undo a crossing, and
// three can carry a stretch of the line to somewhere else.
pub data Move { first: Span, second: Span = Span {}, third: Span = Span {} }

pub fn Move.reach(self) -> Int { max(@first.to, max(@second.to, @third.to)) }

// Makes the move, and keeps it only if it shortens the line.
pub fn Tour.try_move(edit self, move: Move) -> Bool {
  require move.reach() <= @size()
  claim result == (self != old self)

  // The saving isn't an effect of rounding, since it shows however finely the line is measured.
  claim if result {
    every slices: Slices { @fine_length(slices) < (old self).fine_length(slices) }
  }

  length_before = @length
  @reverse(move.first)
  @reverse(move.second)
  @reverse(move.third)
  if @length <= length_before - least_saving { return true }

  @reverse(move.third)
  @reverse(move.second)
  @reverse(move.first)

  // Drawing the same spans backward again puts everything back.
  prove @order == old @order and @length == old @length
  false
}

// Where a place ends up when a span is drawn backward.
spec fn mirrored(place: Int, span: Span) -> Int {
  if span.from <= place < span.to { span.from + span.to - 1 - place } else { place }
}

spec fn is_reversal(after: [Int], before: [Int], span: Span) -> Bool {
  span.to <= before.size
    and after.size == before.size
    and every place in 0..before.size { after[place] == before[mirrored(place, span)] }
}

// Only the strokes at the two ends of the span change their lengths.
fn Tour.reverse(edit self, span: Span) {
  require span.to <= @size()
  claim @points == old @points and is_reversal(@order, old @order, span)
  claim every slices: Slices { @lost(slices) < (old self).lost(slices) + 2 * slices }

  if span.from == span.to { return }
  (entry, exit) = (@stroke(span.from - 1), @stroke(span.to - 1))
  @length += distance(entry.from, exit.from) + distance(entry.to, exit.to)
  @length -= distance(entry.from, entry.to) + distance(exit.from, exit.to)
  reverse_order(edit @order, edit @places, span)
  proof only_the_ends_change(@points, @order, old @order, span, 1)
  prove every slices: Slices { @lost(slices) < (old self).lost(slices) + 2 * slices } by {
    only_the_ends_change(@points, @order, old @order, span, slices)
  }
}

fn reverse_order(edit order: List<Int>, edit places: List<Int>, span: Span) {
  proved require span.to <= order.size and places.size == order.size
  proved require leads_back(places, order) and leads_back(order, places)
  claim is_reversal(order, old order, span) and places.size == order.size
  claim leads_back(places, order) and leads_back(order, places)

  var low = span.from, high = span.to - 1
  while low < high {
    invariant span.from <= low and low + high == span.from + span.to - 1 and low <= high + 1
    invariant every place in 0..order.size {
      order[place] == (old order)[if low <= place <= high { place } else { mirrored(place, span) }]
    }

    order.swap(low, high)
    places[order[low]] = low
    places[order[high]] = high
    low += 1
    high -= 1
  }
}
