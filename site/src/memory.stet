// What the browser keeps of the portrait. Each tab has its own, which outlasts a reload, and a new
// visit starts from the one that was changed last.
import json { Json }
import storage
import ./choices { Choices }
import ./frozen { Frost }
import ./line/geometry { Point }
import ./line/stipple { Area }
import ./unsaved

// Frozen points belong with the face that they were frozen on, so neither is ever kept alone.
pub data Work is Json { choices: Choices, frost: Frost }

// The work that was changed last. It's one value under one key, so it's stored whole or not at all.
// Earlier versions stored just a Frost there, and kept the choices under a key of their own.
data Latest is Json { choices: Choices? = none, areas: List<Area> = [], points: List<Point> = [] }

fn Latest.of(work: Work) -> Latest {
  Latest { choices: work.choices, areas: work.frost.areas, points: work.frost.points }
}

fn Latest.work(self, earlier: Choices) -> Work {
  Work { choices: @choices else earlier, frost: Frost { areas: @areas, points: @points } }
}

// With `frozen.survives_a_reload`, this says that writing work down loses no frozen point, and that
// it never comes back with other choices.
pub proof fn reads_back(work: Work, earlier: Choices) {
  claim if json.try_decode<Work>(json.encode(work)) returns decoded { decoded == work }
  claim if json.try_decode<Latest>(json.encode(Latest.of(work))) returns decoded {
    decoded is some(stored) and stored.work(earlier) == work
  }
}

live own = storage.slot(
  "work",
  Work { choices: Choices {}, frost: Frost {} },
  area: :session,
  shows_notice: false,
)

live latest = storage.slot("frost", Latest {}, shows_notice: false)
live earlier_choices = storage.slot("choices", Choices {})

// Whether this tab's last change wasn't stored for a new visit, which a reload doesn't mend.
live is_ahead = storage.slot("ahead", false, area: :session, shows_notice: false)

pub live kept = @own.found else @latest.value.work(@earlier_choices.value)

// Even a tab that has changed nothing comes back as it was.
task keep_first_work {
  @own.set(@kept)
  report()
}

pub fn keep(work: Work) {
  @own.set(work)
  @latest.set(Latest.of(work))
  @is_ahead.set(@latest.has_failed)
  report()
}

fn report() {
  unsaved.report(:portrait, @own.has_failed or @is_ahead.value)
}
