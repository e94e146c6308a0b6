import ../face/sitting { Eyes, Face, Lamp, Mouth, Pose }

fn listed(a: Choices, b: Choices) -> List<Text> {
  differences(a, b).map(it => "{it.label} {it.value_in(a).in_words()} {it.value_in(b).in_words()}")
}

test "every choice is listed under its control's name, with both values" {
  face = Face {
    mouth: Mouth { smile: -1, open: 2, smirk: 3 },
    eyes: Eyes { open: 4, gaze: 5, brows: 6 },
    pose: Pose { turn: 7, nod: 8, tilt: 9 },
    hair: :crop,
  }

  other = Choices { face, lamp: Lamp { across: 10, height: 11, fill: 12 }, detail: :study }
  expect listed(Choices {}, other) == [
    "Curve 60 −1", "Parted 0 2", "Smirk 0 3", "Lids 70 4", "Gaze 0 5", "Brows 15 6", "Turn −12° 7°",
    "Nod 0° 8°", "Tilt 4° 9°", "Hairstyle Bob Crop", "Across −38° 10°", "Height 28° 11°",
    "Fill light 60 12", "Detail Portrait Study",
  ]
}

expect listed(Choices {}, Choices { lamp: Lamp { fill: 61 } }) == ["Fill light 60 61"]
expect listed(Choices {}, Choices {}).is_empty()
