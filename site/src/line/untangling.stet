// Looks for moves that shorten a tour. Nothing here is trusted: it only proposes them, and
// `Tour.try_move` decides which are kept.
import ./crossings { Crossing }
import ./geometry { Point, rough_distance }
import ./neighbors { neighbors_of }
import ./tour { Move, Span, Tour, is_same_or_shorter, place_after }

const neighbor_count = 7

// A move that seems to save less than this, in the sheet's units, isn't worth proposing.
const least_gain = 0.01

// The points round which a move may still be found.
pub type Search { near: List<List<Int>>, waiting: Deque<Int>, is_waiting: List<Bool> }

pub fn Search.new(tour: Tour) -> Search {
  var waiting = Deque<Int>()
  for id in tour.order { waiting.push_back(id) }
  Search {
    near: neighbors_of(tour.points, neighbor_count),
    waiting,
    is_waiting: List.filled(tour.size(), true),
  }
}

pub fn Search.is_idle(self) -> Bool { @waiting.is_empty() }

pub spec fn Search.waiting_count(self) -> Int { @waiting.size }

// Tries up to `count` of the waiting points.
pub fn Search.shorten(edit self, edit tour: Tour, count: Int) {
  claim is_same_or_shorter(tour, old tour)
  claim if tour == old tour { @waiting.size == max(old @waiting.size - max(count, 0), 0) }

  for done in 0..count {
    invariant if tour == old tour { @waiting.size == old @waiting.size - done }

    id = @waiting.pop_front() else break
    @is_waiting[id] = false
    if @proposal_at(tour, id) is some(proposal) { _ = @carry_out(edit tour, proposal) }
  }
}

// Undoes one of the crossings, which may be between strokes too long for their ends to be
// neighbors. Returns false if no such move shortens the line.
pub fn Search.uncross(edit self, edit tour: Tour, crossings: [Crossing]) -> Bool {
  claim is_same_or_shorter(tour, old tour)
  claim result == (tour != old tour)

  for crossing in crossings {
    if @carry_out(edit tour, two_way(tour, crossing.early, crossing.late)) { return true }
  }

  false
}

// `cuts` has the strokes that the move replaces, each named by the place that it leaves.
data Proposal { move: Move, gain: F64, cuts: [Int; 3] }

fn Search.carry_out(edit self, edit tour: Tour, proposal: Proposal) -> Bool {
  claim is_same_or_shorter(tour, old tour)
  claim result or @waiting.size == old @waiting.size
  claim result == (tour != old tour)

  ends = proposal.cuts.flat_map(cut => [tour.order[cut], tour.order[place_after(cut, tour.size())]])
  if not tour.try_move(proposal.move) { return false }
  for id in ends {
    if not @is_waiting[id] { @waiting.push_back(id) }
    @is_waiting[id] = true
  }

  true
}

// One of a point's two strokes, with the point that's at its other end.
data Link { cut: Int, other: Int, length: F64 }

fn link(tour: Tour, id: Int, is_forward: Bool) -> Link {
  place = tour.places[id]
  cut = if is_forward { place } else if place == 0 { tour.size() - 1 } else { place - 1 }
  other = tour.order[if is_forward { place_after(place, tour.size()) } else { cut }]
  Link { cut, other, length: apart(tour, id, other) }
}

fn apart(tour: Tour, a: Int, b: Int) -> F64 { rough_distance(tour.points[a], tour.points[b]) }

// Cuts one of the point's strokes, and ties the point to a neighbor that's nearer, which then has a
// stroke too many. This is the first level of Lin and Kernighan's search.
fn Search.proposal_at(self, tour: Tour, id: Int) -> Proposal? {
  for is_forward in [true, false] {
    first = link(tour, id, is_forward)
    for neighbor in @near[id] {
      saved = first.length - apart(tour, id, neighbor)
      if saved <= 0.0 { break }
      for second in [link(tour, neighbor, is_forward), link(tour, neighbor, not is_forward)] {
        if second.cut == first.cut { continue }
        simple = two_way(tour, min(first.cut, second.cut), max(first.cut, second.cut))
        if simple.gain > least_gain { return simple }
        if @with_third_cut(tour, first, second, saved + second.length) is some(it) { return it }
      }
    }
  }

  none
}

// The second cut has left a loose end, so this does the same again from there.
fn Search.with_third_cut(self, tour: Tour, first: Link, second: Link, saved: F64) -> Proposal? {
  for neighbor in @near[second.other] {
    still_saved = saved - apart(tour, second.other, neighbor)
    if still_saved <= 0.0 { break }
    for is_forward in [true, false] {
      third = link(tour, neighbor, is_forward)
      if third.cut == first.cut or third.cut == second.cut { continue }
      if still_saved + third.length - apart(tour, third.other, first.other) <= least_gain {
        continue
      }

      cuts = [first.cut, second.cut, third.cut].sorted()
      proposal = three_way(tour, cuts[0], cuts[1], cuts[2])
      if proposal.gain > least_gain { return proposal }
    }
  }

  none
}

// The places between two cuts.
fn span(early: Int, late: Int) -> Span { Span { from: early + 1, to: late + 1 } }

fn ends(tour: Tour, cut: Int) -> (Point, Point) { (tour.stroke(cut).from, tour.stroke(cut).to) }

// The only other way to join up two cuts.
fn two_way(tour: Tour, early: Int, late: Int) -> Proposal {
  ((a, b), (c, d)) = (ends(tour, early), ends(tour, late))
  gain = rough_distance(a, b) + rough_distance(c, d) - rough_distance(a, c) - rough_distance(b, d)
  Proposal { move: Move { first: span(early, late) }, gain, cuts: [early, late, late] }
}

// The best of the four ways to join up three cuts that replace all three strokes.
fn three_way(tour: Tour, early: Int, middle: Int, late: Int) -> Proposal {
  ((a, b), (c, d), (e, f)) = (ends(tour, early), ends(tour, middle), ends(tour, late))
  (front, back, both) = (span(early, middle), span(middle, late), span(early, late))
  ways = [
    (Move { first: front, second: back }, total_length([a, c, b, e, d, f])),
    (Move { first: front, second: both }, total_length([a, e, d, b, c, f])),
    (Move { first: back, second: both }, total_length([a, d, e, c, b, f])),
    (Move { first: front, second: back, third: both }, total_length([a, d, e, b, c, f])),
  ]

  var best = ways[0]
  for way in ways {
    if way.1 < best.1 { best = way }
  }

  Proposal {
    move: best.0,
    gain: total_length([a, b, c, d, e, f]) - best.1,
    cuts: [early, middle, late],
  }
}

// The length of three strokes, given the two ends of each in turn.
fn total_length(tips: [Point; 6]) -> F64 {
  rough_distance(tips[0], tips[1])
    + rough_distance(tips[2], tips[3])
    + rough_distance(tips[4], tips[5])
}
