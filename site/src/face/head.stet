// The skull, with the brow, nose, cheeks and chin modeled onto its front.
import math { pi }
import ./eyes
import ./loft { Corner, Mesh, loft, ring }
import ./mouth
import ./relief { Paint }
import ./shapes { Vector, mix, mound, ramp, ridge }
import ./sitting { Face, fraction }

const skull = [
  ring(-10.9, 0.0, 5.6, 5.6),
  ring(-10.6, 1.5, 6.9, 3.4),
  ring(-9.9, 2.7, 7.5, 1.2),
  ring(-8.9, 3.9, 7.7, -1.0),
  ring(-7.8, 4.9, 7.8, -3.0),
  ring(-6.6, 5.6, 8.0, -4.6),
  ring(-5.3, 6.1, 8.1, -6.0),
  ring(-3.8, 6.55, 8.1, -7.2),
  ring(-2.0, 6.9, 8.1, -8.3),
  ring(0.0, 7.0, 8.1, -9.0),
  ring(2.2, 7.05, 8.3, -9.4),
  ring(5.0, 6.8, 7.8, -9.2),
  ring(7.8, 5.4, 5.9, -7.6),
  ring(9.6, 3.0, 2.8, -4.8),
  ring(10.2, 0.0, -1.0, -1.0),
]

pub const skin = 0.97

pub fn mesh(face: Face) -> Mesh {
  loft(skull, 160, 130, (level, round) => {
    // The columns crowd together at the front, where the detail is. The back is never seen.
    mark = level.at(0.72 * pi * round * (0.45 + 0.55 * round * round))
    raised = modeling(mark.x, mark.y, face) * ramp(0.0, 4.0, mark.z)
    Corner { place: mark + Vector { z: raised }, mark }
  })
}

// How far the face stands out from the skull.
fn modeling(x: F64, y: F64, face: Face) -> F64 {
  side = x.abs()
  smile = max(fraction(face.mouth.smile), 0.0)
  brow = 0.3 * mound(side - 3.0, y - 2.0, 4.2, 1.9)
  cheek = mix(0.65, 1.0, smile) * mound(side - 4.0, y + mix(3.2, 2.8, smile), 3.4, 3.6)
  chin = 0.6 * mound(x, y + 9.5, 3.0, 1.9)
  brow + cheek + chin + nose(side, y) + eyes.modeling(x, y) + mouth.modeling(x, y, face.mouth)
}

fn nose(side: F64, y: F64) -> F64 {
  length = ramp(1.6, -4.2, y)
  bridge = mix(0.1, 1.55, length) * ridge(side, mix(1.3, 1.75, length)) * ramp(-4.6, -3.4, y)
  tip = 0.5 * mound(side, y + 3.45, 1.3, 1.2)
  wing = 0.62 * mound(side - 1.1, y + 3.8, 1.0, 0.95)
  bridge * ramp(3.0, 1.0, y) + tip + wing
}

pub fn paint(mark: Vector, face: Face) -> Paint {
  if mark.z < 2.0 { return Paint { shade: skin } }
  nostril = mound(mark.x.abs() - 0.82, mark.y + 4.22 - 0.12 * mark.x.abs(), 0.66, 0.34)
  bare = skin * (1.0 - ramp(0.0, 0.6, nostril))
  with_eyes = eyes.paint(bare, mark.x, mark.y, face)
  Paint { shade: mouth.paint(with_eyes, mark.x, mark.y, face.mouth) }
}
