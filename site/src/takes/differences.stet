// The choices in which two takes differ, by the names that their controls have.
import ../choices { Choices, Detail }
import ../face/sitting { Hairstyle }

pub table Setting | label: Str {
  curve           | "Curve"
  parted          | "Parted"
  smirk           | "Smirk"
  lids            | "Lids"
  gaze            | "Gaze"
  brows           | "Brows"
  turn            | "Turn"
  nod             | "Nod"
  tilt            | "Tilt"
  hair            | "Hairstyle"
  across          | "Across"
  height          | "Height"
  fill            | "Fill light"
  detail          | "Detail"
}

pub type Value = amount(Int) | degrees(Int) | hair(Hairstyle) | detail(Detail)

pub fn Setting.value_in(self, choices: Choices) -> Value {
  (face, lamp) = (choices.face, choices.lamp)
  match self {
    :curve => :amount(face.mouth.smile)
    :parted => :amount(face.mouth.open)
    :smirk => :amount(face.mouth.smirk)
    :lids => :amount(face.eyes.open)
    :gaze => :amount(face.eyes.gaze)
    :brows => :amount(face.eyes.brows)
    :turn => :degrees(face.pose.turn)
    :nod => :degrees(face.pose.nod)
    :tilt => :degrees(face.pose.tilt)
    :hair => :hair(face.hair)
    :across => :degrees(lamp.across)
    :height => :degrees(lamp.height)
    :fill => :amount(lamp.fill)
    :detail => :detail(choices.detail)
  }
}

pub fn Value.in_words(self) -> Text {
  match self {
    :amount(amount) => "{amount}".replace("-", "−")
    :degrees(degrees) => "{degrees}°".replace("-", "−")
    :hair(style) => style.label
    :detail(detail) => detail.label
  }
}

pub fn differences(a: Choices, b: Choices) -> List<Setting> {
  claim every setting: Setting {
    result.has(setting) == (setting.value_in(a) != setting.value_in(b))
  }

  // So a choice that's added later can't be left out.
  claim result.is_empty() == (a == b)

  Setting.all.filter(setting => setting.value_in(a) != setting.value_in(b))
}
