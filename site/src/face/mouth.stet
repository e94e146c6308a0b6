// The mouth: how it's carved into the face, and how it's painted.
import ./shapes { mix, mound, ramp, ridge }
import ./sitting { Mouth, fraction }

const resting_height = -6.45

// A place on the face, measured against the lips. `along` is -1 and 1 at their corners. `above` is
// the height over the top of the opening, and `below` is the depth under its bottom.
data LipPlace { along: F64, arch: F64, above: F64, below: F64 }

fn lip_place(x: F64, y: F64, mouth: Mouth) -> LipPlace {
  (smile, open, smirk) = (fraction(mouth.smile), fraction(mouth.open), fraction(mouth.smirk))
  along = (x - 0.3 * smirk) / (2.45 + 0.6 * max(smile, -0.2))
  bend = min(along * along, 1.4)
  arch = max(1.0 - bend, 0.0)
  seam = resting_height + smile * (1.05 * bend - 0.28) + smirk * 0.7 * along * bend.sqrt()
  LipPlace {
    along,
    arch,
    above: y - seam - 0.5 * open * arch,
    below: seam - 0.95 * open * arch - y,
  }
}

pub fn modeling(x: F64, y: F64, mouth: Mouth) -> F64 {
  if x.abs() > 5.5 or y > -2.5 { return 0.0 }
  at = lip_place(x, y, mouth)
  muzzle = 0.4 * mound(x, y - resting_height, 4.0, 3.2)
  upper = 0.3 * mound(at.along, at.above - 0.42, 1.3, 0.85)
  lower = 0.36 * mound(at.along, at.below - 0.45, 1.15, 0.85)
  groove = 0.16 * mound(at.along, at.below - 1.35, 1.0, 0.8)
  corners = 0.2 * mound(at.along.abs() - 1.03, at.above, 0.36, 0.9)
  muzzle + upper + lower - groove - corners
}

// Paints over the shade that's there already.
pub fn paint(shade: F64, x: F64, y: F64, mouth: Mouth) -> F64 {
  if x.abs() > 5.0 or not (-10.0 < y < -3.0) { return shade }
  at = lip_place(x, y, mouth)
  lips = mix(
    shade * (1.0 - creases(x, y, mouth)),
    if at.above > 0.0 { 0.36 } else { 0.46 },
    lip_cover(at),
  )
  opening = ramp(0.2, 0.1, max(at.above, at.below)) * ramp(1.1, 1.0, at.along.abs())
  mix(lips, 2.4 * teeth(at, mouth), opening)
}

fn lip_cover(at: LipPlace) -> F64 {
  cupids_bow = 0.2 * ridge(at.along, 0.25)
  upper = ramp(0.06, -0.06, at.above - (0.78 - cupids_bow) * at.arch)
  lower = ramp(0.06, -0.06, at.below - 0.98 * at.arch.pow(0.75))
  upper * lower * ramp(1.02, 0.96, at.along.abs())
}

// The upper teeth, which a dark gap separates from the lips. A broad smile shows more of them.
fn teeth(at: LipPlace, mouth: Mouth) -> F64 {
  shown = mix(0.5, 1.0, max(fraction(mouth.smile), 0.0))
  ramp(-0.02, -0.1, max(at.above, at.below)) * ramp(-shown, 0.12 - shown, at.above)
    * ramp(0.84, 0.7, at.along.abs())
}

// The folds that a smile makes, from beside the nose to beyond the corners of the mouth.
fn creases(x: F64, y: F64, mouth: Mouth) -> F64 {
  smile = max(fraction(mouth.smile) + 0.4 * fraction(mouth.smirk) * x.sign(), 0.0)
  down = (-3.7 - y) / 2.9
  fold = 1.9 + (1.1 + 0.7 * smile) * down * (2.0 - down)
  0.24 * smile * ridge(x.abs() - fold, 0.5) * ridge(down - 0.55, 0.85)
}
