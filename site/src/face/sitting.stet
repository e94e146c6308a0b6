// Everything that can be chosen about the face and its light.
import json { Json }

pub type Amount = Int where 0 <= it <= 100
pub type Balance = Int where -100 <= it <= 100

// Angles are in degrees. Positive ones are to the viewer's right, and upward.
pub const most_turn = 35
pub const most_lean = 15
pub const most_lamp_across = 80
pub const most_lamp_height = 60

pub type Turn = Int where -most_turn <= it <= most_turn
pub type Lean = Int where -most_lean <= it <= most_lean
pub type LampAcross = Int where -most_lamp_across <= it <= most_lamp_across
pub type LampHeight = Int where -most_lamp_height <= it <= most_lamp_height

pub data Mouth is Json { smile: Balance = 60, open: Amount = 0, smirk: Balance = 0 }
pub data Eyes is Json { open: Amount = 70, gaze: Balance = 0, brows: Balance = 15 }
pub data Pose is Json { turn: Turn = -12, nod: Lean = 0, tilt: Lean = 4 }

pub table Hairstyle | label: Str {
  bob               | "Bob"
  waves             | "Waves"
  crop              | "Crop"
}

pub Hairstyle is Json

pub data Face is Json {
  mouth: Mouth = Mouth {},
  eyes: Eyes = Eyes {},
  pose: Pose = Pose {},
  hair: Hairstyle = :bob,
}

// The fill is the light that the room throws back into the shadows.
pub data Lamp is Json { across: LampAcross = -38, height: LampHeight = 28, fill: Amount = 60 }

// An Amount or a Balance, as a fraction of its whole range.
pub fn fraction(percent: Int) -> F64 { F64(percent) / 100.0 }
