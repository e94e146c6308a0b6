// Puts the parts of the bust together, in the chosen pose.
import math { pi }
import ../line/geometry { Point }
import ../line/stipple { Area }
import ../line/tones { cell_size }
import ./eyes
import ./hair
import ./head
import ./loft { Corner, Mesh, loft, ring }
import ./relief { Paint, Relief, in_cells }
import ./shapes { Vector, mix, ramp }
import ./sitting { Face, Pose }

const neck_and_shoulders = [
  ring(-21.0, 17.0, 6.0, -8.0),
  ring(-17.6, 14.5, 4.4, -7.4),
  ring(-15.6, 9.6, 3.0, -6.8),
  ring(-13.9, 5.6, 2.4, -6.2),
  ring(-11.8, 4.3, 2.7, -5.6),
  ring(-8.0, 4.2, 3.2, -5.2),
  ring(-3.0, 4.4, 3.0, -5.0),
]

// The head turns about the top of the neck.
const pivot = Vector { y: -5.0, z: -1.0 }

// This reaches past the lashes and stops short of the brows, in the sheet's units.
const eye_radius = 345

pub fn sculpt(face: Face) -> Relief {
  var relief = Relief()
  relief.add(posed(head.mesh(face), face.pose), mark => head.paint(mark, face))
  relief.add(posed(hair.mesh(face.hair), face.pose), hair.paint)
  relief.add(body(), body_paint)
  relief
}

// A circle round each eye, where the pose puts it on the sheet.
pub fn eye_areas(pose: Pose) -> List<Area> {
  axes = axes_of(pose)
  [-1.0, 1.0].map(side => {
    at = in_cells(axes.carry(Vector { ..eyes.center, x: side * eyes.center.x })) * cell_size
    Area { center: Point.nearest(at.x, at.y), radius: eye_radius, is_eye: true }
  })
}

fn body() -> Mesh {
  loft(neck_and_shoulders, 40, 40, (level, round) => {
    place = level.at(round * pi / 2.0)
    Corner { place, mark: place }
  })
}

// The sitter wears a top with a round neck and a dark hem.
fn body_paint(mark: Vector) -> Paint {
  below_neckline = -16.4 + 0.075 * mark.x * mark.x - mark.y
  cloth = mix(0.2, 0.82, ramp(0.4, 0.6, below_neckline))
  Paint { shade: mix(head.skin, cloth, ramp(-0.08, 0.08, below_neckline)) }
}

fn posed(take mesh: Mesh, pose: Pose) -> Mesh {
  axes = axes_of(pose)
  for edit corner in mesh.corners { corner.place = axes.carry(corner.place) }
  mesh
}

// Where the head's own right, up and forward point once it's posed.
data Axes { right: Vector, up: Vector, forward: Vector }

fn axes_of(pose: Pose) -> Axes {
  (turn, nod, tilt) =
    (F64(pose.turn).to_radians(), F64(pose.nod).to_radians(), F64(pose.tilt).to_radians())
  forward = Vector { x: turn.sin() * nod.cos(), y: nod.sin(), z: turn.cos() * nod.cos() }
  right = Vector { x: tilt.sin(), y: tilt.cos() }.cross(forward).unit()
  Axes { right, up: forward.cross(right), forward }
}

fn Axes.carry(self, place: Vector) -> Vector {
  offset = place - pivot
  pivot + @right * offset.x + @up * offset.y + @forward * offset.z
}
