// The hair is a shell round the skull that's open at the front. Its columns run like strands, from
// the parting down each side of the face.
import math { pi }
import ./loft { Corner, Mesh, Ring, loft, ring }
import ./relief { Paint }
import ./shapes { Vector, mix, ramp }
import ./sitting { Hairstyle }

// Each style has these rings at the top, and its own below them.
const crown: List<Ring> = [
  ring(0.5, 9.0, 9.0, -10.8),
  ring(4.5, 8.5, 9.3, -10.6),
  ring(8.0, 7.0, 7.6, -9.2),
  ring(10.6, 4.3, 4.4, -6.4),
  ring(11.55, 1.8, 1.4, -3.4),
  ring(11.7, 0.0, -1.0, -1.0),
]

const bob_rings: List<Ring> = [
  ring(-11.0, 5.6, 1.5, -6.0),
  ring(-10.4, 7.6, 4.6, -8.2),
  ring(-7.5, 9.1, 6.6, -10.0),
  ring(-3.5, 9.3, 8.0, -10.6),
]

const long_rings: List<Ring> = [
  ring(-19.0, 8.6, 1.0, -9.0),
  ring(-14.0, 9.8, 3.4, -10.0),
  ring(-9.0, 9.6, 5.8, -10.4),
  ring(-4.0, 9.2, 7.8, -10.6),
]

const short_rings: List<Ring> = [
  ring(-6.6, 4.6, 2.0, -6.0),
  ring(-5.4, 6.8, 5.4, -8.0),
  ring(-2.8, 8.4, 7.8, -10.0),
]

// `parting` is an angle from the middle of the forehead, and `wave` is a depth.
data Cut { rings: List<Ring>, parting: F64, wave: F64 = 0.0 }

fn cut_for(style: Hairstyle) -> Cut {
  match style {
    :bob => Cut { rings: bob_rings + crown, parting: -0.32 }
    :waves => Cut { rings: long_rings + crown, parting: 0.0, wave: 0.5 }
    :crop => Cut { rings: short_rings + crown, parting: 0.55 }
  }
}

// The height at which the two sides meet.
const hairline = 9.6

pub fn mesh(style: Hairstyle) -> Mesh {
  cut = cut_for(style)
  loft(cut.rings, 90, 120, (level, round) => {
    (start, end) = (edge(level, 1.0, cut), 2.0 * pi + edge(level, -1.0, cut))
    angle = mix(start, end, (round * pi / 2.0).sin() / 2.0 + 0.5)
    from_edge = min(angle - start, end - angle)
    mark = Vector { x: (angle - start) / (end - start), y: level.y, z: from_edge }
    waves = cut.wave * (level.y * 0.95 + from_edge * 2.0).sin() * ramp(7.0, 0.0, level.y)
    thickness = waves + locks(mark) - 0.9 * ramp(0.22, -0.05, from_edge)
    Corner { place: swollen(level, thickness).at(angle), mark }
  })
}

// The angle at which the hair stops, on the viewer's right for a `side` of 1 or the left for -1.
// The side that's farther from the parting sweeps lower over the forehead.
fn edge(level: Ring, side: F64, cut: Cut) -> F64 {
  drop = max(hairline - level.y, 0.0)
  fallen = drop * drop * drop / (drop * drop + 24.0)
  sweep = 2.9 - 1.8 * side * cut.parting
  mix(cut.parting, side * 1.02, 1.0 - (-fallen / sweep).exp())
}

// The hair is thinner toward the crown, so that the ring there stays closed.
fn swollen(level: Ring, thickness: F64) -> Ring {
  extra = thickness * ramp(0.0, 6.0, level.width)
  Ring { ..level, width: level.width + extra, front: level.front + extra, back: level.back - extra }
}

fn locks(mark: Vector) -> F64 { 0.1 * (mark.x * 95.0 + 0.9 * (mark.y * 0.45).sin()).sin() }

pub fn paint(mark: Vector) -> Paint {
  strand = (mark.x * 190.0 + 1.8 * (mark.y * 0.45).sin()).sin()

  // A dark edge keeps the hair apart from the face, even where both are in shadow.
  edge_shade = mix(0.4, 1.0, ramp(0.03, 0.14, mark.z))
  Paint { shade: (0.64 + 0.17 * strand) * edge_shade, gloss: 0.14 }
}
