// Where on the paper the pen stops, for a file that gives places in millimeters.
import ../line/crossings { Plot, is_untangled }
import ../line/geometry { Point, sheet_height, sheet_width }
import ../line/tour { Tour }
import ./machine { Paper }

const microns_per_tenth = 100

// In microns from the paper's bottom left corner. Unlike the sheet's, its y runs up.
pub data Place { x: Int, y: Int }

pub spec fn Place.is_on(self, paper: Paper) -> Bool {
  0 < @x < paper.width and 0 < @y < paper.height
}

// The places are in the pen's order. Either all of them are rounded to tenths, or all are exact.
pub data Route { places: List<Place>, is_rounded: Bool }

// Rounding can make a line cross or touch itself, and such a line mustn't be saved. So the rounded
// line has to pass as a Plot too. If it doesn't, the pen gets the exact places, which are the
// plot's own, only scaled and turned over.
pub fn route(plot: Plot, paper: Paper) -> Route {
  spec grid = in_tenths(plot.tour, paper)
  claim result.is_rounded == is_untangled(grid)
  claim result.places.size == plot.tour.size()
  claim every i, place in result.places {
    place
      == if result.is_rounded { in_microns(grid.stop(i)) } else { exact(plot.tour.stop(i), paper) }
  }

  claim every place in result.places { place.is_on(paper) }

  if Plot(in_tenths(plot.tour, paper)) is some(rounded) {
    Route { places: rounded.tour.stops().map(in_microns), is_rounded: true }
  } else {
    Route { places: plot.tour.stops().map(point => exact(point, paper)), is_rounded: false }
  }
}

fn exact(point: Point, paper: Paper) -> Place {
  // The margins on either side of the sheet are equal, and so are those above and below it.
  claim result.x - point.x * paper.unit
    == paper.width - result.x - (sheet_width - point.x) * paper.unit
  claim result.y - (sheet_height - point.y) * paper.unit
    == paper.height - result.y - point.y * paper.unit

  Place {
    x: paper.width / 2 + (point.x - sheet_width / 2) * paper.unit,
    y: paper.height / 2 - (point.y - sheet_height / 2) * paper.unit,
  }
}

// The same line, but its points count tenths of a millimeter on the paper. Even on A3, those are
// within a Point's range.
fn in_tenths(tour: Tour, paper: Paper) -> Tour {
  claim result.size() == tour.size()
  claim every i in 0..tour.size() { result.stop(i) == nearest_tenths(tour.stop(i), paper) }

  Tour(tour.points.map(point => nearest_tenths(point, paper)), tour.order)
    else panic("the order is that of a tour")
}

fn nearest_tenths(point: Point, paper: Paper) -> Point {
  // An exact half goes up.
  claim -50 < in_microns(result).x - exact(point, paper).x <= 50
  claim -50 < in_microns(result).y - exact(point, paper).y <= 50

  place = exact(point, paper)
  half = microns_per_tenth / 2
  Point { x: (place.x + half) / microns_per_tenth, y: (place.y + half) / microns_per_tenth }
}

fn in_microns(tenths: Point) -> Place {
  Place { x: tenths.x * microns_per_tenth, y: tenths.y * microns_per_tenth }
}
