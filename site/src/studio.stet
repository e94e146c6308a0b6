// What's been chosen, and the portrait that's growing from it.
import ./choices { Choices }
import ./face/lighting { light }
import ./face/sculpture { eye_areas, sculpt }
import ./line/portrait { Portrait }
import ./line/stipple { Area, Stipple }

// While a slider is still moving, the sheet shows only the scatter, which is quick to make.
const settling_time = 200ms

pub var choices = Choices {}
pub var picture = Portrait(Stipple())
var scatter_count = 0

// The face has a live value of its own, so that moving the lamp doesn't sculpt it again.
live face = @choices.face
live relief = sculpt(@face)
pub live tones = light(@relief, @choices.lamp)

pub live frozen_eyes = @picture.stipple.areas.filter(area => area.is_eye)

pub live has_left_eyes_behind =
  not @frozen_eyes.is_empty() and @frozen_eyes != eye_areas(@face.pose)

// The old line goes at once, so what can be saved is never a picture of earlier choices.
pub fn choose(change: fn(edit Choices)) {
  var changed = @choices
  change(edit changed)
  if changed == @choices { return }
  @choices = changed
  regrow()
}

pub fn freeze(areas: [Area]) {
  for area in areas { @picture.freeze(area) }
}

pub fn freeze_eyes() { freeze(eye_areas(@face.pose)) }

// What was frozen may be a picture of earlier choices, so it's scattered again.
pub fn thaw(take areas: List<Area>) {
  for area in areas { @picture.thaw(area) }
  regrow()
}

fn regrow() {
  @picture.regrow(@tones, @choices.detail.gap)
  @scatter_count += 1
}

task begin { regrow() }

task grow {
  restart on @scatter_count

  await sleep(settling_time)
  while @picture.plot() is none {
    _ = await Window.next_frame()
    @picture.grow(@tones)
  }
}
