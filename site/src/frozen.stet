// The frozen areas and their points, in the form in which they're kept for the next visit.
import json { Json }
import ./line/geometry { Point }
import ./line/stipple { Area, Stipple, are_distinct, held_still }

pub data Frost is Json { areas: List<Area> = [], points: List<Point> = [] }

// It has the stipple's areas, and every point that's frozen there, and adds no point to them.
pub spec fn Frost.matches(self, stipple: Stipple) -> Bool {
  @areas == stipple.areas and held_still(@areas, stipple.points, @points)
}

pub fn Frost.of(stipple: Stipple) -> Frost {
  claim result.matches(stipple)

  Frost { areas: stipple.areas, points: stipple.frozen_points() }
}

// What was kept may have been edited by hand, so a point or an area that's repeated counts once.
pub fn Frost.restored(self) -> Stipple {
  claim every point: Point { result.points.has(point) == @points.has(point) }
  claim every area: Area { result.areas.has(area) == @areas.has(area) }
  claim if are_distinct(@areas) { @matches(result) }

  var stipple = Stipple()
  stipple.replace_free(@points)
  for area in @areas { stipple.freeze(area) }
  stipple
}

// A reload moves no frozen point, and brings back the same areas in the same order.
pub proof fn survives_a_reload(before: Stipple) {
  claim if json.try_decode<Frost>(json.encode(Frost.of(before))) returns kept {
    kept is some(frost)
      and frost.restored().areas == before.areas
      and held_still(before.areas, before.points, frost.restored().points)
  }
}
