// Finds the points that are near a place, by sorting them into square buckets.
import ./geometry { Point, sheet_height, sheet_width, squared_distance }

const bucket_size = 50
const columns = sheet_width / bucket_size + 1
const rows = sheet_height / bucket_size + 1

data Entry { id: Int, point: Point }
data Found { id: Int, squared: Int }

pub type Buckets { entries: List<List<Entry>> }

fn bucket_of(point: Point) -> Int { point.y / bucket_size * columns + point.x / bucket_size }

// A point's id is its index in `points`.
pub fn Buckets.new(points: [Point]) -> Buckets {
  var buckets = Buckets { entries: List.filled(columns * rows, List<Entry>()) }
  for id, point in points { buckets.add(id, point) }
  buckets
}

pub fn Buckets.add(edit self, id: Int, point: Point) {
  @entries[bucket_of(point)].push(Entry { id, point })
}

// The ids of up to `count` points, nearest first. One that's at the place itself is left out.
pub fn Buckets.nearest(self, place: Point, count: Size) -> List<Int> {
  require count > 0

  (home_column, home_row) = (place.x / bucket_size, place.y / bucket_size)
  var found = List<Found>()
  for ring in 0..max(columns, rows) {
    for row in max(home_row - ring, 0)..min(home_row + ring + 1, rows) {
      // Between its top and bottom rows, a ring has only a bucket at each end.
      step = if (row - home_row).abs() == ring { 1 } else { 2 * ring }
      for column in home_column - ring..home_column + ring + 1 by step {
        if 0 <= column < columns {
          keep_nearest(edit found, @entries[row * columns + column], place, count)
        }
      }
    }

    // Anything beyond this ring is at least this far away.
    reach = ring * bucket_size
    if found.size == count and found[count - 1].squared <= reach * reach { break }
  }

  found.map(it => it.id)
}

fn keep_nearest(edit found: List<Found>, entries: [Entry], place: Point, count: Size) {
  for entry in entries {
    squared = squared_distance(entry.point, place)
    if squared == 0 or (found.size == count and found[count - 1].squared <= squared) { continue }
    if found.size < count { found.push(Found { id: entry.id, squared }) }
    var at = found.size - 1
    while at > 0 and found[at - 1].squared > squared {
      found[at] = found[at - 1]
      at -= 1
    }

    found[at] = Found { id: entry.id, squared }
  }
}

// For each point, the ids of those that are nearest to it.
pub fn neighbors_of(points: [Point], count: Size) -> List<List<Int>> {
  buckets = Buckets(points)
  points.map(point => buckets.nearest(point, count))
}
