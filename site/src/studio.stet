// What's been chosen, and the tasks that grow the portrait from it.
import ./choices { Choices }
import ./easel
import ./face/lighting { light }
import ./face/sculpture { eye_areas, sculpt }
import ./frozen { Frost }
import ./line/stipple { Area }
import ./memory { Work }
import ./takes/taken { Take }

// While a slider is still moving, the sheet shows only the scatter, which is quick to make.
const settling_time = 200ms

pub var choices = memory.kept.choices
var scatter_count = 0

// The face has a live value of its own, so that moving the lamp doesn't sculpt it again.
live face = @choices.face
live relief = sculpt(@face)
pub live tones = light(@relief, @choices.lamp)

pub live frozen_eyes = easel.picture.stipple.areas.filter(area => area.is_eye)

pub live has_left_eyes_behind =
  not @frozen_eyes.is_empty() and @frozen_eyes != eye_areas(@face.pose)

// The old line goes at once, so what can be saved is never a picture of earlier choices.
pub fn choose(change: fn(edit Choices)) {
  var changed = @choices
  change(edit changed)
  if changed == @choices { return }
  @choices = changed
  keep()
  regrow()
}

// The take's line is finished, so any growing stops. Returns false if the take needs a thaw.
pub fn open(kept: Take) -> Bool {
  claim after put_on_sheet returned true { memory.keep called }

  if not put_on_sheet(kept) { return false }
  keep()
  true
}

fn put_on_sheet(kept: Take) -> Bool {
  claim @choices == if result { kept.choices } else { old @choices }
  claim if result {
    easel.picture.stage == :finished(kept.plot, kept.first_length)
  }

  claim if not result { identical(easel.picture, old easel.picture) }

  if not easel.open(kept) { return false }
  @choices = kept.choices
  true
}

pub fn freeze(areas: [Area]) {
  claim before easel.freeze(area) { areas.has(area) }
  claim after easel.freeze returned _ { memory.keep called }

  finish_spacing()
  for area in areas { easel.freeze(area) }
  keep()
}

// Takes the very steps that waiting for Join would. There's no pause between them, so nothing
// that's done next can come before the freeze, not even a reload.
fn finish_spacing() {
  claim easel.picture.stage is not :spacing(_)
  claim if old easel.picture.stage is not :spacing(_) {
    identical(easel.picture, old easel.picture)
  }

  while easel.picture.stage is :spacing(_) { easel.grow(@tones) }
}

pub fn freeze_eyes() { freeze(eye_areas(@face.pose)) }

// What was frozen may be a picture of earlier choices, so it's scattered again.
pub fn thaw(take areas: List<Area>) {
  claim before easel.thaw(area) { areas.has(area) }
  claim after easel.thaw returned _ { memory.keep called }

  for area in areas { easel.thaw(area) }
  keep()
  regrow()
}

fn keep() {
  claim before memory.keep(work) {
    work.choices == old @choices and work.frost.matches(old easel.picture.stipple)
  }

  memory.keep(Work { choices: @choices, frost: Frost.of(easel.picture.stipple) })
}

fn regrow() {
  easel.regrow(@tones, @choices.detail.gap)
  @scatter_count += 1
}

task begin { regrow() }

task grow {
  restart on @scatter_count

  await sleep(settling_time)
  while easel.picture.is_growing() {
    _ = await Window.next_frame()
    easel.grow(@tones)
  }
}
