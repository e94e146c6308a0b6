// Holds the page's one portrait. Only this file can change it, and each function that does so
// claims what becomes of the frozen points. So keep the file small, and give a new one a claim too.
import ./frozen { Frost }
import ./line/portrait { Portrait }
import ./line/scatter { Gap }
import ./line/stipple { Area, Stipple, are_distinct, held_still, with_area }
import ./line/tones { Tones }
import ./memory
import ./takes/taken { Take }

pub var picture = reopened(memory.kept.frost)

// What was frozen at the last freeze or thaw. It catches a change that goes round the claims below.
pub var last_frost = Frost.of(@picture.stipple)

tested claim @last_frost.areas == @picture.stipple.areas
  and Set.of(@last_frost.points) == Set.of(@picture.stipple.frozen_points())

fn reopened(frost: Frost) -> Portrait {
  claim if are_distinct(frost.areas) { frost.matches(result.stipple) }

  Portrait(frost.restored())
}

spec fn keeps_frozen(before: Stipple, after: Stipple) -> Bool {
  after.areas == before.areas and held_still(before.areas, before.points, after.points)
}

pub fn regrow(tones: Tones, gap: Gap) {
  claim keeps_frozen(old @picture.stipple, @picture.stipple) and @picture.stage is :spacing(0)

  @picture.regrow(tones, gap)
}

pub fn grow(tones: Tones) {
  claim keeps_frozen(old @picture.stipple, @picture.stipple)

  @picture.grow(tones)
}

// Returns false, and changes nothing, if the take needs a thaw.
pub fn open(kept: Take) -> Bool {
  spec before = old @picture.stipple
  claim keeps_frozen(before, @picture.stipple)
  claim result == held_still(before.areas, before.points, kept.plot.tour.points)
  claim if result {
    @picture.stage == :finished(kept.plot, kept.first_length)
  } else {
    identical(@picture, old @picture)
  }

  @picture.open(kept.plot, kept.first_length)
}

pub fn freeze(area: Area) {
  proved require @picture.stage is not :spacing(_)
  claim @picture.stipple.areas == with_area(old @picture.stipple.areas, area)
  claim @picture.stipple.points == old @picture.stipple.points
  claim identical(@picture.stage, old @picture.stage)

  @picture.freeze(area)
  @last_frost = Frost.of(@picture.stipple)
}

pub fn thaw(area: Area) {
  claim @picture.stipple.areas == (old @picture.stipple.areas).filter(other => other != area)
  claim @picture.stipple.points == old @picture.stipple.points

  @picture.thaw(area)
  @last_frost = Frost.of(@picture.stipple)
}
