import ../line/tones { columns }
import ./sitting { Eyes, Mouth }

const level = Pose { turn: 0, nod: 0, tilt: 0 }

fn shade_at(bust: Relief, x: F64, y: F64) -> F64 {
  at = relief.in_cells(Vector { x, y })
  cell = bust.cells[at.y.round().to_int_clamped() * columns + at.x.round().to_int_clamped()]
  cell?.paint.shade else panic("there's nothing at that place")
}

// The height of the darkest paint in a strip that runs down over the mouth.
fn seam_height(mouth: Mouth, x: F64) -> F64 {
  bust = sculpt(Face { mouth, pose: level })
  step = List.filled_by(35, i => i).min_by(i => shade_at(bust, x, -5.0 - 0.08 * F64(i))) else 0
  -5.0 - 0.08 * F64(step)
}

test "a smile lifts the corners of the mouth, a frown drops them, and a smirk lifts just one" {
  expect seam_height(Mouth { smile: 100 }, 2.3) > seam_height(Mouth { smile: 100 }, 0.0) + 0.4
  expect seam_height(Mouth { smile: -100 }, 2.0) < seam_height(Mouth { smile: -100 }, 0.0) - 0.4
  smirk = Mouth { smile: 0, smirk: 100 }
  expect seam_height(smirk, 2.0) > seam_height(smirk, -2.0) + 0.4
}

test "teeth show only when the lips are parted" {
  expect shade_at(sculpt(Face { mouth: Mouth { open: 80 }, pose: level }), 0.0, -6.6) > 1.0
  expect shade_at(sculpt(Face { mouth: Mouth { open: 0 }, pose: level }), 0.0, -6.6) < 0.2
}

test "the pupil follows the gaze, and the lid covers it" {
  ahead = sculpt(Face { pose: level })
  expect shade_at(ahead, 3.15, 0.1) < 0.1 and shade_at(ahead, 4.1, 0.1) > 1.0
  aside = sculpt(Face { eyes: Eyes { gaze: 100 }, pose: level })
  expect shade_at(aside, 3.75, 0.1) < 0.1 and shade_at(aside, 2.7, 0.0) > 1.0
  expect 0.8 < shade_at(sculpt(Face { eyes: Eyes { open: 0 }, pose: level }), 3.15, 0.2) <= 1.0
}

test "each frozen eye is centered on its pupil, however the head is posed" {
  pose = Pose { turn: each(-20, 0, 20), nod: each(-15, 15), tilt: each(-15, 15) }

  // This gaze cancels the glance back at the viewer.
  bust = sculpt(Face { pose, eyes: Eyes { gaze: pose.turn * 8 / 3 } })
  for area in eye_areas(pose) {
    (column, row) = (area.center.x * 2 / 25, area.center.y * 2 / 25)
    expect bust.cells[(row + 2) * columns + column + 2] is some(cell) and cell.paint.shade < 0.2
  }
}
