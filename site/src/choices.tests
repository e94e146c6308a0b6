// Whole portraits, grown from real faces without the page.
import random
import ./face/lighting { light }
import ./face/sculpture { sculpt }
import ./face/sitting { Eyes, Hairstyle, Pose }
import ./line/geometry { rough_distance }
import ./line/portrait { Portrait }
import ./line/stipple { Stipple }
import ./line/tour { Tour }

fn grown(choices: Choices) -> Tour {
  tones = light(sculpt(choices.face), choices.lamp)
  var picture = Portrait(Stipple())
  picture.regrow(tones, choices.detail.gap)
  for _ in 0..200 {
    if picture.plot() is some(plot) { return plot.tour }
    picture.grow(tones)
  }

  panic("the portrait wasn't finished in 200 steps")
}

fn longest_stroke(tour: Tour) -> Int {
  lengths = List.filled_by(
    tour.size(),
    place => rough_distance(tour.stroke(place).from, tour.stroke(place).to),
  )
  lengths.map(it => it.to_int_clamped()).max() else 0
}

fn any_choices(seed: Int, detail: Detail) -> Choices {
  var rng = random.new(seed)
  face = Face {
    hair: Hairstyle.all[seed % 3],
    mouth: Mouth { smile: rng.below(201) - 100, open: rng.below(101), smirk: rng.below(201) - 100 },
    eyes: Eyes { open: rng.below(101), gaze: rng.below(201) - 100, brows: rng.below(201) - 100 },
    pose: Pose { turn: rng.below(71) - 35, nod: rng.below(31) - 15, tilt: rng.below(31) - 15 },
  }

  lamp = Lamp { across: rng.below(161) - 80, height: rng.below(121) - 60, fill: rng.below(101) }
  Choices { face, lamp, detail }
}

test "any face is finished, with no stray stroke across it" {
  set_time_limit(120s)
  expect longest_stroke(grown(any_choices(each(0..8), :study))) < 450
}

test "the darkest engraving and the palest sketch are both finished" {
  set_time_limit(120s)
  darkest = grown(Choices { lamp: Lamp { across: 80, height: -60, fill: 0 }, detail: :engraving })
  palest = grown(Choices { lamp: Lamp { across: 0, height: 0, fill: 100 }, detail: :sketch })
  expect darkest.size() > 40_000 and 4000 < palest.size() < 5000
}
