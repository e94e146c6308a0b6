// Estimates how long the plotter takes. A line like this is nearly all corners, so its length over
// the top speed would be far too hopeful: the pen spends most of its time braking and speeding up.
import ../line/geometry { Point, Stroke, rough_distance, ticks_per_unit }
import ../line/tour { Tour }
import ./machine { Machine }

// `arrivals` has the second at which the pen reaches each place, and last of all the start again.
pub data Schedule { arrivals: List<F64> } where arrivals.size >= 1

pub fn Schedule.seconds(self) -> F64 { @arrivals[@arrivals.size - 1] }

// The points that the pen has passed after some time, and last of all the place where it is then.
pub fn Schedule.drawn_after(self, seconds: F64, tour: Tour) -> List<Point> {
  passed = @arrivals.partition_point(arrival => arrival <= seconds).clamp(1, tour.size())
  (left_at, due_at) = (@arrivals[passed - 1], @arrivals[passed])
  part = ((seconds - left_at) / (due_at - left_at)).clamp(0.0, 1.0)
  stroke = tour.stroke(passed - 1)
  pen = Point.nearest(
    F64(stroke.from.x) + F64(stroke.to.x - stroke.from.x) * part,
    F64(stroke.from.y) + F64(stroke.to.y - stroke.from.y) * part,
  )

  List.filled_by(passed, place => tour.stop(place)) + [pen]
}

pub fn meters(tour: Tour, machine: Machine) -> F64 {
  F64(tour.length) / F64(ticks_per_unit) * machine.mm_per_unit() / 1000.0
}

pub fn schedule(tour: Tour, machine: Machine) -> Schedule {
  lengths = List.filled_by(tour.size(), place => length(tour.stroke(place)) * machine.mm_per_unit())
  speeds = corner_speeds(tour, lengths, machine)
  var arrivals: List<F64> = [0.0]
  for place, millimeters in lengths {
    taken = stroke_seconds(millimeters, speeds[place], speeds[place + 1], machine)
    arrivals.push(arrivals[place] + taken)
  }

  Schedule { arrivals }
}

fn length(stroke: Stroke) -> F64 { rough_distance(stroke.from, stroke.to) }

// The pen's speed as it passes each point. It starts and ends at rest.
fn corner_speeds(tour: Tour, lengths: [F64], machine: Machine) -> List<F64> {
  var speeds = List.filled(lengths.size + 1, 0.0)
  for place in 1..lengths.size {
    allowed = F64(machine.speed) * straightness(tour.stroke(place - 1), tour.stroke(place))
    speeds[place] = min(allowed, speed_after(speeds[place - 1], lengths[place - 1], machine))
  }

  // It also has to be able to brake in time for what's ahead.
  for place in reverse 0..lengths.size {
    speeds[place] = min(speeds[place], speed_after(speeds[place + 1], lengths[place], machine))
  }

  speeds
}

// The cosine of the turn between two strokes. The pen stops for a right angle or anything sharper.
fn straightness(a: Stroke, b: Stroke) -> F64 {
  dot = (a.to.x - a.from.x) * (b.to.x - b.from.x) + (a.to.y - a.from.y) * (b.to.y - b.from.y)
  if dot <= 0 { 0.0 } else { F64(dot) / (length(a) * length(b)) }
}

fn speed_after(speed: F64, millimeters: F64, machine: Machine) -> F64 {
  (speed * speed + 2.0 * F64(machine.acceleration) * millimeters).sqrt()
}

// The pen speeds up, cruises if the stroke is long enough, and slows down.
fn stroke_seconds(millimeters: F64, entry: F64, exit: F64, machine: Machine) -> F64 {
  (top, rate) = (F64(machine.speed), F64(machine.acceleration))
  ends = (entry * entry + exit * exit) / 2.0
  peak = min(top, (rate * millimeters + ends).sqrt())
  cruised = millimeters - (peak * peak - ends) / rate
  (2.0 * peak - entry - exit) / rate + cruised / top
}

// Such as "45 s", "12 min 5 s" or "1 h 20 min".
pub fn in_words(seconds: F64) -> Text {
  whole = seconds.round().to_int_clamped(0)
  if whole < 60 { return "{whole} s" }
  if whole < 3600 { return "{whole / 60} min {whole % 60} s" }
  minutes = (whole + 30) / 60
  "{minutes / 60} h {minutes % 60} min"
}
