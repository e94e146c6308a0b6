// A portrait grows in stages, a small step at a time, so that the page can show each one.
import ./crossings { Crossing, Plot, crosses, find_crossings, is_untangled }
import ./geometry { Point, are_in_a_row }
import ./joining { join }
import ./scatter { Gap, scatter }
import ./spacing { spaced_targets }
import ./stipple { Area, Stipple, are_distinct, held_still, with_area }
import ./tones { Tones }
import ./tour { Tour, is_same_or_shorter }
import ./untangling { Search }

pub const spacing_rounds = 20
pub const joining_steps = 48

// How many times a line that can't be untangled is spaced and joined again. That doesn't help if
// its points are frozen, so there has to be an end to it.
const most_retries = 5

// Each step of untangling looks at one point in this many.
const untangling_pace = 14

// `first_length` is how long the line was before any move.
pub data Tangle { tour: Tour, search: Search, crossings: List<Crossing>, first_length: Int }

// The last two are dead ends: the points are all in a row, or a crossing has outlasted every retry.
pub type Stage =
  | spacing(rounds_done: Int)
  | joining(tour: Tour, steps_done: Int)
  | untangling(Tangle)
  | finished(plot: Plot, first_length: Int)
  | unjoinable
  | knotted(Tangle)

pub type Portrait {
  pub readonly stipple: Stipple,
  pub readonly stage: Stage,
  retries_left: Size = most_retries,
}
  // Whenever there's a line, it goes through the points as they are now.
  claim if line_in(@stage) is some(tour) { tour.points == @stipple.points and tour.size() >= 3 }
  // A tangle lists only real crossings, and a dead end is reached only for the reason that it
  // gives.
  claim match @stage {
    :spacing(_) | :joining(_, _) => true
    :untangling(tangle) => tangle.is_up_to_date()
    :finished(plot, first_length) => plot.tour.length <= first_length
    :unjoinable => are_in_a_row(@stipple.points)
    :knotted(tangle) => tangle.is_up_to_date() and not is_untangled(tangle.tour)
  }
  // While there's a line, at any stage, it stays just as it is or gets shorter, unless another
  // is opened in its place.
  claim every method except [open] {
    if line_in(old @stage) is some(before) and line_in(@stage) is some(after) {
      is_same_or_shorter(after, before)
    }
  }
  // No method moves a frozen point, and only two of them change what's frozen.
  claim every method {
    held_still(old @stipple.areas, old @stipple.points, @stipple.points)
  }
  claim every method except [freeze, thaw] { @stipple.areas == old @stipple.areas }

spec fn line_in(stage: Stage) -> Tour? {
  match stage {
    :spacing(_) | :unjoinable => none
    :joining(tour, _) => tour
    :untangling(tangle) | :knotted(tangle) => tangle.tour
    :finished(plot, _) => plot.tour
  }
}

spec fn Tangle.is_up_to_date(self) -> Bool {
  @tour.length <= @first_length
    and @crossings.is_empty() == is_untangled(@tour)
    and every it in @crossings { crosses(@tour, it.early, it.late) }
}

pub fn Portrait.new(take stipple: Stipple) -> Portrait { Portrait { stipple, stage: :spacing(0) } }

pub fn Portrait.plot(self) -> read Plot? {
  if @stage is :finished(plot, _) { plot } else { none }
}

// The stops of a finished line are the portrait's points, with none left out, added or repeated.
pub proof fn visits_each_point_once(portrait: Portrait) {
  claim if portrait.stage is :finished(plot, _) {
    are_distinct(plot.tour.stops()) and every point: Point {
      plot.tour.stops().has(point) == portrait.stipple.points.has(point)
    }
  }
}

pub fn Portrait.is_growing(self) -> Bool { @stage is :spacing(_) | :joining(_, _) | :untangling(_) }

// Starts again from a new scatter, everywhere but in the frozen areas.
pub fn Portrait.regrow(edit self, tones: Tones, gap: Gap) {
  claim @stage is :spacing(0)

  @stipple.replace_free(scatter(tones, gap))
  @stage = :spacing(0)
  @retries_left = most_retries
}

// Puts a finished line in place of whatever there is, if it has just the points that are frozen.
pub fn Portrait.open(edit self, plot: Plot, first_length: Int) -> Bool {
  proved require plot.tour.length <= first_length
  claim result == held_still(old @stipple.areas, old @stipple.points, plot.tour.points)
  claim if result { @stage == :finished(plot, first_length) } else { identical(self, old self) }

  proof crossings.repeats_no_point(plot)
  if not @stipple.replace_all(plot.tour.points) { return false }
  @stage = :finished(plot, first_length)
  true
}

// Points that are frozen before they've been spaced would stay uneven for good.
pub fn Portrait.freeze(edit self, area: Area) {
  proved require @stage is not :spacing(_)
  claim @stipple.areas == with_area(old @stipple.areas, area)
  claim @stipple.points == old @stipple.points and identical(@stage, old @stage)

  @stipple.freeze(area)
}

pub fn Portrait.thaw(edit self, area: Area) {
  claim @stipple.areas == (old @stipple.areas).filter(other => other != area)
  claim @stipple.points == old @stipple.points and identical(@stage, old @stage)

  @stipple.thaw(area)
}

// Each step of growing lowers one of these numbers, and leaves those before it alone. None is ever
// negative, so the growing has to end.
spec fn work_left(stage: Stage, retries_left: Int) -> (Int, Int, Int, Int) {
  require retries_left >= 0
  claim result.0 >= 0 and result.1 >= 0 and result.2 >= 0 and result.3 >= 0

  match stage {
    :spacing(done) => (retries_left, 3, max(spacing_rounds - done, 0), 0)
    :joining(_, done) => (retries_left, 2, max(joining_steps - done, 0), 0)
    :untangling(tangle) => (retries_left, 1, tangle.tour.length, tangle.search.waiting_count())
    :finished(_, _) | :unjoinable | :knotted(_) => (retries_left, 0, 0, 0)
  }
}

// Takes one step toward a finished line.
pub fn Portrait.grow(edit self, tones: Tones) {
  claim terminates
  claim if (old self).is_growing() {
    work_left(@stage, @retries_left) < work_left(old @stage, old @retries_left)
  }

  claim if not (old self).is_growing() { identical(self, old self) }
  claim if old @stage is not :spacing(_) { @stipple.points == old @stipple.points }

  // A line is given up only if it crosses itself, and that uses up a retry.
  claim if line_in(old @stage) is some(before) and line_in(@stage) is none {
    old @stage is :untangling(_) and not is_untangled(before) and @retries_left < old @retries_left
  }

  @stage = match replace(edit @stage, :spacing(0)) {
    :spacing(done) if done < spacing_rounds => {
      @stipple.move_free(spaced_targets(@stipple.points, tones))
      :spacing(done + 1)
    }
    :spacing(_) if @stipple.is_in_a_row() => :unjoinable
    :spacing(_) => :joining(join(@stipple), 0)
    :joining(tour, done) if done < joining_steps => :joining(tour, done + 1)
    :joining(tour, _) => :untangling(tangle_of(tour))
    :untangling(tangle) => untangle(tangle, edit @retries_left)
    last => last
  }
}

fn tangle_of(take tour: Tour) -> Tangle {
  claim result.tour == tour and result.first_length == tour.length and result.is_up_to_date()

  Tangle { search: Search(tour), crossings: find_crossings(tour), first_length: tour.length, tour }
}

fn untangle(take tangle: Tangle, edit retries_left: Size) -> Stage {
  proved require tangle.is_up_to_date() and tangle.tour.size() >= 3
  spec before = (old tangle).tour
  claim match result {
    :untangling(next) => is_same_or_shorter(next.tour, before) and next.is_up_to_date()
    :finished(plot, first_length) => plot.tour == before and before.length <= first_length
    :spacing(_) => not is_untangled(before) and retries_left < old retries_left
    :knotted(knot) => not is_untangled(before) and knot.tour == before and knot.is_up_to_date()
    :joining(_, _) | :unjoinable => false
  }

  claim work_left(result, retries_left) < work_left(:untangling(old tangle), old retries_left)

  if tangle.search.is_idle() {
    if Plot(tangle.tour) is some(plot) { return :finished(plot, tangle.first_length) }

    // Strokes that are almost in line can cross in a way that no move measurably shortens. Another
    // round of spacing moves them apart.
    if not tangle.search.uncross(edit tangle.tour, tangle.crossings) {
      if retries_left == 0 { return :knotted(tangle) }
      retries_left -= 1
      return :spacing(spacing_rounds - 1)
    }
  }

  tangle.search.shorten(edit tangle.tour, max(tangle.tour.size() / untangling_pace, 50))
  tangle.crossings = find_crossings(tangle.tour)
  :untangling(tangle)
}
