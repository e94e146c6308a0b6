// The eyes and brows: how they're carved into the face, and how they're painted.
import ./shapes { Vector, mix, mound, ramp, ridge }
import ./sitting { Eyes, Face, fraction }

// The middle of the eye on the viewer's right. The other one mirrors it.
pub const center = Vector { x: 3.15, y: 0.0, z: 6.9 }

const half_width = 1.62
const iris_radius = 0.72

// A socket, with the eyeball rising out of it.
pub fn modeling(x: F64, y: F64) -> F64 {
  outward = x.abs() - center.x
  0.7 * mound(outward, y, 2.2, 1.6) - 0.95 * mound(outward + 0.4, y - 0.25, 3.1, 2.5)
}

// The heights of the two lids, and how much of a full arch they make at that place.
data Lids { upper: F64, lower: F64, arch: F64 }

fn lids(outward: F64, eyes: Eyes) -> Lids {
  along = outward / half_width
  arch = max(1.0 - along * along, 0.0)
  corners = 0.14 * along - 0.1
  lower = corners - 0.42 * arch * (1.0 + 0.2 * along)
  Lids { upper: lower + 1.65 * fraction(eyes.open) * arch * (1.0 - 0.08 * along), lower, arch }
}

// Paints over the shade that's there already.
pub fn paint(shade: F64, x: F64, y: F64, face: Face) -> F64 {
  outward = x.abs() - center.x
  if outward.abs() > 3.0 or not (-1.5 < y < 4.2) { return shade }

  edges = lids(outward, face.eyes)
  inside = ramp(0.0, 0.06, min(edges.upper - y, y - edges.lower))
  eye = mix(shade * lid_shadow(outward, y, edges), eyeball(x, y, face), inside)
  eye * (1.0 - lashes(outward, y, edges)) * (1.0 - 0.88 * brow(outward, y, face.eyes))
}

// The white is painted brighter than any real one, so that it still shows on the shadowed side.
fn eyeball(x: F64, y: F64, face: Face) -> F64 {
  // At rest, the eyes turn against the head, to keep looking at the viewer.
  glance = 0.6 * fraction(face.eyes.gaze) - 0.016 * F64(face.pose.turn)
  (across, up) = (x - center.x.copysign(x) - glance, y - 0.12)
  from_pupil = across.hypot(up) / iris_radius
  iris = 0.16 * ridge(from_pupil - 0.68, 0.3)
  glint = ramp(0.23, 0.17, (across + 0.24).hypot(up - 0.16))
  mix(iris, 3.0, max(glint, ramp(0.98, 1.12, from_pupil)))
}

// The crease above the eye, and the fainter line of the lower lid.
fn lid_shadow(outward: F64, y: F64, edges: Lids) -> F64 {
  along = outward / (half_width + 0.35)
  crease =
    ridge(y - (1.25 - 0.95 * along * along + 0.1 * along), 0.26) * ramp(1.05, 0.7, along.abs())
  lower = ridge(y - edges.lower + 0.05, 0.22) * ramp(1.1, 0.9, outward.abs() / half_width)
  (1.0 - 0.42 * crease) * (1.0 - 0.6 * lower)
}

fn lashes(outward: F64, y: F64, edges: Lids) -> F64 {
  along = outward / half_width
  thickness = 0.16 + 0.12 * edges.arch + 0.06 * along
  within = ramp(thickness, thickness * 0.6, (y - edges.upper - 0.08).abs())
  within * ramp(-1.1, -0.95, along) * ramp(1.3, 1.1, along)
}

fn brow(outward: F64, y: F64, eyes: Eyes) -> F64 {
  // This runs from 0 beside the nose to 1 at the temple.
  along = (outward + 2.0) / 4.5
  lift = fraction(eyes.brows)
  from_peak = along - 0.6
  middle = 2.3
    + 0.55 * lift
    - 2.6 * from_peak * from_peak * (if along > 0.6 { 1.7 } else { 0.55 - 0.5 * lift })
  thickness = mix(0.4, 0.14, ramp(0.2, 1.0, along))
  ramp(thickness, thickness * 0.5, (y - middle).abs()) * ramp(-0.04, 0.1, along)
    * ramp(1.05, 0.92, along)
}
