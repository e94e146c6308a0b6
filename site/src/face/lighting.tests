import ./sculpture { sculpt }
import ./sitting { Face, Pose }

const facing_front = Face { pose: Pose { turn: 0, nod: 0, tilt: 0 } }

// The darkness at a place on the face, in centimeters from between the eyes.
fn darkness_at(tones: Tones, x: F64, y: F64) -> F64 {
  at = relief.in_cells(Vector { x, y })
  tones.cell(at.x.to_int_clamped(), at.y.to_int_clamped())
}

test "the cheek away from the lamp is the darker one, and the paper round the head is bare" {
  bust = sculpt(facing_front)
  from_left = light(bust, Lamp { across: -60 })
  expect darkness_at(from_left, 4.5, -3.5) > darkness_at(from_left, -4.5, -3.5) + 0.25
  from_right = light(bust, Lamp { across: 60 })
  expect darkness_at(from_right, -4.5, -3.5) > darkness_at(from_right, 4.5, -3.5) + 0.25
  expect from_left.cell(3, 3) == 0.0
}

test "a high lamp casts the chin's shadow on the neck, and the fill softens it" {
  bust = sculpt(facing_front)
  neck = (0.0, -12.5)
  low = darkness_at(light(bust, Lamp { across: 0, height: -10, fill: 0 }), neck.0, neck.1)
  high = darkness_at(light(bust, Lamp { across: 0, height: 50, fill: 0 }), neck.0, neck.1)
  filled = darkness_at(light(bust, Lamp { across: 0, height: 50, fill: 100 }), neck.0, neck.1)
  expect low < 0.3 and high > 0.65 and 0.25 < filled < 0.35
}
