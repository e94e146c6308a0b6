// What the browser keeps of the portrait. Each tab has its own, which outlasts a reload, and a new
// visit starts from the one that was changed last.
import json { Json }
import storage
import ./choices { Choices }
import ./frozen { Frost }

// Frozen points belong with the face that they were frozen on, so neither is ever kept alone.
pub data Work is Json { choices: Choices, frost: Frost }

// With `frozen.survives_a_reload`, this says that writing a tab's work down loses no frozen point.
pub proof fn reads_back(work: Work) {
  claim if json.try_decode<Work>(json.encode(work)) returns decoded { decoded == work }
}

live own = storage.slot("work", Work { choices: Choices {}, frost: Frost {} }, area: :session)

// These are two slots so that moving a slider doesn't make other tabs read every point again.
live latest_choices = storage.slot("choices", Choices {})
live latest_frost = storage.slot("frost", Frost {})

pub live kept = @own.found else Work { choices: @latest_choices.value, frost: @latest_frost.value }

// Even a tab that has changed nothing comes back as it was.
task keep_first_work { @own.set(@kept) }

pub fn keep(work: Work) {
  @own.set(work)
  @latest_choices.set(work.choices)
  @latest_frost.set(work.frost)
}
