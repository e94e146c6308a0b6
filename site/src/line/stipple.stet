// The scattered points, and the frozen areas that hold some of them still.
import json { Json }
import ./geometry { Point, Stroke, are_in_a_row, squared_distance }

pub const smallest_radius = 80
pub const largest_radius = 1500

pub type Radius = Int where smallest_radius <= it <= largest_radius

// A frozen area is a circle, and includes its edge. It's either over an eye or drawn by hand.
pub data Area is Json { center: Point, radius: Radius, is_eye: Bool = false }

pub fn Area.holds(self, point: Point) -> Bool {
  squared_distance(@center, point) <= @radius * @radius
}

pub fn is_frozen(point: Point, areas: [Area]) -> Bool {
  claim result == any area in areas {
    spec (across, down) = (point.x - area.center.x, point.y - area.center.y)
    across * across + down * down <= area.radius * area.radius
  }

  areas.any(area => area.holds(point))
}

pub type Stipple { pub readonly points: List<Point>, pub readonly areas: List<Area> }
  // No two points share a spot, or the line would have to pass through it twice.
  claim are_distinct(@points)
  claim are_distinct(@areas)
  // No method moves a frozen point, and only two of them change what's frozen.
  claim every method { held_still(old @areas, old @points, @points) }
  claim every method except [freeze, thaw] { @areas == old @areas }

pub spec fn are_distinct<T: Equal>(items: [T]) -> Bool {
  every late in 0..items.size {
    every early in 0..late { items[early] != items[late] }
  }
}

// No point has left the areas, moved within them or come into them.
pub spec fn held_still(areas: [Area], before: [Point], after: [Point]) -> Bool {
  (every point in before {
    if is_frozen(point, areas) { after.has(point) }
  })
    and every point in after {
      if is_frozen(point, areas) { before.has(point) }
    }
}

pub fn is_held_still(areas: [Area], before: [Point], after: [Point]) -> Bool {
  claim result == held_still(areas, before, after)

  has_all_frozen(after, before, areas) and has_all_frozen(before, after, areas)
}

fn has_all_frozen(points: [Point], wanted: [Point], areas: [Area]) -> Bool {
  claim result == every point in wanted {
    if is_frozen(point, areas) { points.has(point) }
  }

  spots = Set.of(points.filter(point => is_frozen(point, areas)).map(spot))
  wanted.all(point => not is_frozen(point, areas) or spots.has(spot(point)))
}

// A new area goes last, and one that's there already isn't added twice.
pub spec fn with_area(areas: [Area], area: Area) -> [Area] {
  if areas.has(area) { areas } else { areas + [area] }
}

pub fn Stipple.new() -> Stipple { Stipple { points: [], areas: [] } }

pub fn Stipple.frozen_points(self) -> List<Point> {
  @points.filter(point => is_frozen(point, @areas))
}

// Whether one straight line has all the points, as it does if there are fewer than three. A loop
// through them would have to come back over itself.
pub fn Stipple.is_in_a_row(self) -> Bool {
  claim if @points.size < 3 { result }
  claim result == are_in_a_row(@points)

  [from, to, ..] = @points else return true
  row = Stroke { from, to }
  is_straight = @points.all(point => row.side_of(point) == 0)
  proof if is_straight { geometry.one_row(row, @points) }
  is_straight
}

pub fn Stipple.freeze(edit self, area: Area) {
  claim @points == old @points and @areas == with_area(old @areas, area)

  if not @areas.has(area) { @areas.push(area) }
}

pub fn Stipple.thaw(edit self, area: Area) {
  claim @points == old @points and @areas == (old @areas).filter(other => other != area)

  @areas.retain(other => other != area)
}

// Replaces all the points that aren't frozen with those of `scattered` that fall outside the areas.
pub fn Stipple.replace_free(edit self, scattered: [Point]) {
  claim every point in scattered { is_frozen(point, @areas) or @points.has(point) }
  claim every point in @points { is_frozen(point, @areas) or scattered.has(point) }

  free = scattered.filter(point => not is_frozen(point, @areas))
  @points = without_repeats(@frozen_points() + free)
}

// Replaces all the points, unless that would move, add or remove one in a frozen area.
pub fn Stipple.replace_all(edit self, points: [Point]) -> Bool {
  proved require are_distinct(points)
  claim result == held_still(old @areas, old @points, points)
  claim if result { @points == points } else { identical(self, old self) }

  if not is_held_still(@areas, @points, points) { return false }
  @points = points
  true
}

fn without_repeats(points: [Point]) -> List<Point> {
  claim are_distinct(result)
  claim every point in points { result.has(point) }
  claim every point in result { points.has(point) }

  var seen = Set<Int>(), kept = List<Point>()
  for point in points {
    invariant every other: Point { seen.has(spot(other)) == kept.has(other) }

    if seen.has(spot(point)) { continue }
    seen.add(spot(point))
    kept.push(point)
  }

  kept
}

// Each spot of the sheet has its own number, which a Set finds faster than it would a Point.
fn spot(point: Point) -> Int { point.y * (geometry.sheet_width + 1) + point.x }

// Moves each point to its target. A point stays where it is if it's frozen, or if its target is
// frozen or taken.
pub fn Stipple.move_free(edit self, targets: [Point]) {
  require targets.size == @points.size
  claim @points.size == targets.size

  var taken = Set.of(@points.map(spot))
  for i, target in targets {
    invariant @points.size == targets.size and are_distinct(@points)
    invariant every point in @points { taken.has(spot(point)) }
    invariant every k, before in old @points {
      @points[k] == before or not (is_frozen(before, @areas) or is_frozen(@points[k], @areas))
    }

    if is_frozen(@points[i], @areas) or is_frozen(target, @areas) { continue }
    if taken.has(spot(target)) { continue }
    taken.add(spot(target))
    @points[i] = target
  }
}
