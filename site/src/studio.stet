// What's been chosen, and the portrait that's growing from it.
import storage
import ./choices { Choices }
import ./face/lighting { light }
import ./face/sculpture { eye_areas, sculpt }
import ./frozen { Frost }
import ./line/portrait { Portrait }
import ./line/stipple { Area }

// While a slider is still moving, the sheet shows only the scatter, which is quick to make.
const settling_time = 200ms

// These are read only as the page opens, so another tab can't change this one's portrait.
live kept_choices = storage.slot("choices", Choices {})
live kept_frost = storage.slot("frost", Frost {})

pub var choices = @kept_choices.value
pub var picture = Portrait(@kept_frost.value.restored())
var scatter_count = 0

// The face has a live value of its own, so that moving the lamp doesn't sculpt it again.
live face = @choices.face
live relief = sculpt(@face)
pub live tones = light(@relief, @choices.lamp)

pub live frozen_eyes = @picture.stipple.areas.filter(area => area.is_eye)

pub live has_left_eyes_behind =
  not @frozen_eyes.is_empty() and @frozen_eyes != eye_areas(@face.pose)

// The old line goes at once, so what can be saved is never a picture of earlier choices.
pub fn choose(change: fn(edit Choices)) {
  var changed = @choices
  change(edit changed)
  if changed == @choices { return }
  @choices = changed
  @kept_choices.set(changed)
  regrow()
}

pub fn freeze(areas: [Area]) {
  for area in areas { @picture.freeze(area) }
  @kept_frost.set(Frost.of(@picture.stipple))
}

pub fn freeze_eyes() { freeze(eye_areas(@face.pose)) }

// What was frozen may be a picture of earlier choices, so it's scattered again.
pub fn thaw(take areas: List<Area>) {
  for area in areas { @picture.thaw(area) }
  @kept_frost.set(Frost.of(@picture.stipple))
  regrow()
}

fn regrow() {
  @picture.regrow(@tones, @choices.detail.gap)
  @scatter_count += 1
}

task begin { regrow() }

task grow {
  restart on @scatter_count

  await sleep(settling_time)
  while @picture.is_growing() {
    _ = await Window.next_frame()
    @picture.grow(@tones)
  }
}
