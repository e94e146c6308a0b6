// Shines the lamp on a relief, and says how dark each cell comes out.
import ../line/tones { Tones, columns, rows }
import ./relief { Cell, Relief }
import ./shapes { Vector, mix, ramp }
import ./sitting { Lamp, fraction }

// No part of the sitter is left quite blank, so that the line can wander over all of it.
const lightest = 0.075

data Light { toward: Vector, halfway: Vector, fill: F64 }

pub fn light(relief: Relief, lamp: Lamp) -> Tones {
  (across, height) = (F64(lamp.across).to_radians(), F64(lamp.height).to_radians())
  toward = Vector {
    x: across.sin() * height.cos(),
    y: height.sin(),
    z: across.cos() * height.cos(),
  }

  source = Light {
    toward,
    halfway: (toward + Vector { z: 1.0 }).unit(),
    fill: mix(0.36, 0.8, fraction(lamp.fill)),
  }

  Tones.of((column, row) => {
    cell = relief.cells[row * columns + column] else return 0.0
    bright = brightness(cell, source, exposure(relief, column, row, toward))
    max(mix(1.0, lightest, min(bright, 1.0)), 0.78 * outline(relief, column, row))
  })
}

fn brightness(cell: Cell, source: Light, exposure: F64) -> F64 {
  direct = ramp(-0.25, 1.05, cell.normal.dot(source.toward)) * exposure
  room = source.fill * (0.8 + 0.2 * cell.normal.z + 0.12 * cell.normal.y)
  shine = ramp(0.86, 1.0, cell.normal.dot(source.halfway)) * exposure
  cell.paint.shade * (room + (1.04 - source.fill) * direct) + cell.paint.gloss * shine
}

// How much of the lamp a cell can see, from 0 to 1. This walks toward the lamp in lengthening
// steps, and a near miss counts as half a shadow, which softens the edges.
fn exposure(relief: Relief, column: Int, row: Int, toward: Vector) -> F64 {
  depth = relief.depths[row * columns + column]
  var seen = 1.0, walked = 3.0
  while walked < 150.0 and seen > 0.0 {
    ground = depth_near(relief, F64(column) + toward.x * walked, F64(row) - toward.y * walked)
    clearance = depth + 1.0 + toward.z * walked - ground
    seen = min(seen, 0.6 + 2.2 * clearance / walked)
    walked *= 1.22
  }

  ramp(0.0, 1.0, seen)
}

// This is 1 along an edge that stands well in front of what's beside it. Without it, the lit side
// of the face would melt into the paper.
fn outline(relief: Relief, column: Int, row: Int) -> F64 {
  (x, y) = (F64(column), F64(row))
  beside = min(depth_near(relief, x - 2.0, y), depth_near(relief, x + 2.0, y))
  over_or_under = min(depth_near(relief, x, y - 2.0), depth_near(relief, x, y + 2.0))
  ramp(8.0, 22.0, relief.depths[row * columns + column] - min(beside, over_or_under))
}

fn depth_near(relief: Relief, x: F64, y: F64) -> F64 {
  column = (x + 0.5).to_int_clamped(0, columns - 1)
  row = (y + 0.5).to_int_clamped(0, rows - 1)
  relief.depths[row * columns + column]
}
