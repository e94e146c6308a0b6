// The frozen areas and their points, in the form in which they're kept for the next visit.
import json { Json }
import ./line/geometry { Point }
import ./line/stipple { Area, Stipple }

pub data Frost is Json { areas: List<Area> = [], points: List<Point> = [] }

pub fn Frost.of(stipple: Stipple) -> Frost {
  Frost { areas: stipple.areas, points: stipple.frozen_points() }
}

pub fn Frost.restored(self) -> Stipple {
  var stipple = Stipple()
  stipple.replace_free(@points)
  for area in @areas { stipple.freeze(area) }
  stipple
}
