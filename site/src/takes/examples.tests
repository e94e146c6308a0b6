// Small takes for tests.
import ../choices { Choices }
import ../line/crossings { Plot }
import ../line/geometry { Point }
import ../line/samples { points_at, tour_of }
import ./taken { Take }

pub fn take_of(stops: [Point], choices: Choices = Choices {}) -> Take {
  plot = Plot(tour_of(stops)) else panic("that line crosses itself")
  Take { choices, plot, first_length: 2 * plot.tour.length }
}

// Each number up to 100 gives another line.
pub fn triangle(number: Int, choices: Choices = Choices {}) -> Take {
  take_of(points_at([(1000, 1000), (3000, 1000), (2000, 2000 + 20 * number)]), choices: choices)
}
