// A take, and the text in which it's stored.
import json { Json }
import ../choices { Choices }
import ../frozen { Frost }
import ../line/crossings { Plot }
import ../line/geometry { Point }
import ../line/stipple { Stipple, held_still, is_held_still }
import ../line/tour { Tour }

// A finished line, with the choices that it grew from, and its length before it was untangled.
pub data Take { choices: Choices, plot: Plot, first_length: Int }
  where plot.tour.length <= first_length

// Whether it has these choices, and its pen makes the same stops as this line's, in the same order.
pub fn Take.is_same_as(self, choices: Choices, plot: Plot) -> Bool {
  @choices == choices and @plot.tour.stops() == plot.tour.stops()
}

// Whether opening it would move, add or remove a point in one of these frozen areas.
pub fn Take.needs_a_thaw(self, frost: Frost) -> Bool {
  claim result == not held_still(frost.areas, frost.points, @plot.tour.points)

  not is_held_still(frost.areas, frost.points, @plot.tour.points)
}

// The points are kept in the portrait's own order, which settles ties when a line grows again.
data Stored { choices: Choices, points: List<Point>, order: List<Int>, first_length: Int }
Stored is Json { is_saved = true }

fn Stored.of(kept: Take) -> Stored {
  Stored {
    choices: kept.choices,
    points: kept.plot.tour.points,
    order: kept.plot.tour.order,
    first_length: kept.first_length,
  }
}

pub fn Take.text(self) -> Text { json.encode(Stored.of(self)) }

// Returns none if the text is damaged. Nothing in it is trusted, so its line has to pass the same
// check as one that has just grown.
pub fn Take.from_text(text: Str) -> Take? { (try json.try_decode<Stored>(text)).checked() }

fn Stored.checked(self) -> Take? {
  claim if result is some(kept) { Stored.of(kept) == self }

  plot = try Plot(try Tour(@points, @order))
  if plot.tour.length > @first_length { return none }
  Take { choices: @choices, plot, first_length: @first_length }
}

// A take's text never reads back as other choices, other points or another order.
pub proof fn reads_back(kept: Take) {
  claim if Take.from_text(kept.text()) returns found and found is some(again) {
    again.choices == kept.choices
      and again.plot.tour.points == kept.plot.tour.points
      and again.plot.tour.order == kept.plot.tour.order
  }
}

// The mark on the shelf goes by the frozen points alone, and agrees with what opening would find.
pub proof fn mark_is_true(kept: Take, frost: Frost, stipple: Stipple) {
  require frost.matches(stipple)
  claim kept.needs_a_thaw(frost)
    == not held_still(stipple.areas, stipple.points, kept.plot.tour.points)
}
