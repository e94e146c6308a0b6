// The choices that decide where the points go.
import json { Json }
import ./face/sitting { Face, Lamp, Mouth }
import ./line/scatter { Gap }

pub table Detail | label: Str  | gap: Gap {
  sketch         | "Sketch"    | 23
  study          | "Study"     | 18
  portrait       | "Portrait"  | 14
  engraving      | "Engraving" | 11
}

pub Detail is Json

pub data Choices is Json { face: Face = Face {}, lamp: Lamp = Lamp {}, detail: Detail = :portrait }

pub table Smile | label: Str | mouth: Mouth {
  calm          | "Calm"     | Mouth { smile: 10 }
  warm          | "Warm"     | Mouth { smile: 60 }
  beaming       | "Beaming"  | Mouth { smile: 100, open: 75 }
  wry           | "Wry"      | Mouth { smile: 35, smirk: -80 }
  amazed        | "Amazed"   | Mouth { smile: 20, open: 100 }
  glum          | "Glum"     | Mouth { smile: -75 }
}

pub fn smile_name(mouth: Mouth) -> Text {
  Smile.all.first_where(smile => smile.mouth == mouth)?.label else "Custom"
}
