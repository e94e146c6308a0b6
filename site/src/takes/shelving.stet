// Which takes go on the shelf, under what number, and under what key they're stored.
import ./taken { Take }

pub const most_takes = 12
pub const key_prefix = "take/"

// `kept` is none if the take is damaged. It still has a number, since that's in its key.
pub data Entry { key: Text, number: Int, kept: Take? }

pub type Verdict =
  | added(number: Int)
  | there_already(number: Int)
  | no_number_above(highest: Int)
  | full

fn Entry.repeats(self, offered: Take) -> Bool {
  @kept is some(kept) and kept.is_same_as(offered.choices, offered.plot)
}

pub fn verdict_on(offered: Take, entries: [Entry]) -> Verdict {
  claim never panics
  spec is_new = not entries.any(entry => entry.repeats(offered))
  claim match result {
    :there_already(number) => any entry in entries {
      entry.number == number and entry.repeats(offered)
    }
    :no_number_above(highest) =>
      is_new and highest == Int.max_value() and entries.any(it => it.number == highest)
    :full => is_new and entries.size >= 12 and entries.all(it => it.number < Int.max_value())
    :added(number) => is_new
      and entries.size < 12
      and (every entry in entries { entry.number < number })
      and if entries.is_empty() { number == 1 } else { entries.any(it => it.number == number - 1) }
  }

  if entries.first_where(entry => entry.repeats(offered)) is some(entry) {
    return :there_already(entry.number)
  }

  // This comes before a full shelf, since removing any other take wouldn't help.
  highest = entries.map(entry => entry.number).max() else 0
  next = highest.checked_add(1) else return :no_number_above(highest)
  if entries.size >= most_takes { :full } else { :added(next) }
}

// A number may be used again once its take is gone, but a key never is, since `id` is random. So no
// take is ever written over, or removed in place of an earlier one that had its number.
pub fn key_for(number: Int, id: Str) -> Text { "{key_prefix}{number}/{id}" }

pub fn number_in(key: Str) -> Int? {
  claim never panics

  (try key.strip_prefix(key_prefix)).cut('/').0.to_int()
}
