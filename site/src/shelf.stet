// The shelf of takes, which all tabs share. Each take is a file of its own in the browser, so it
// can't crowd out the stored portrait, or be lost by another take's write.
import browser
import page
import storage
import worker
import widgets/dialog
import widgets/toasts
import ./easel
import ./plotting
import ./studio
import ./takes/shelving { Entry, key_for, key_prefix, most_takes, number_in, verdict_on }
import ./takes/taken { Take }

pub type Reading = under_way | done | refused

// They're in order of their numbers.
pub var entries = List<Entry>()
pub var reading = Reading.under_way

type Job = look | store(Take) | erase(key: Text)

// One job runs at a time, so an early look at the storage can't undo a later change.
action run(job: Job) {
  queue if running

  match job {
    :look => await look()
    :store(offered) => await store_in_turn(offered)
    :erase(key) => await erase(key)
  }
}

task first_look { run(:look) }
live other_tabs = storage.watch(key_prefix, on.outside_change: run(:look))

// A stored take never changes, so a sound one is read only once.
fn look() {
  files = await Storage.files(key_prefix) else {
    @reading = :refused
    return
  }

  @entries.retain(entry => files.any(((key, _)) => key == entry.key))
  for (key, file) in files {
    number = number_in(key) else continue
    if @entries.any(entry => entry.key == key and entry.kept is not none) { continue }
    show(Entry { key, number, kept: await take_in(file) })
  }

  @reading = :done
}

// Checking a line is slow, so a worker does it if there is one.
fn take_in(file: File) -> Take? {
  text = try await Files.read_text(file)
  await worker.run(() => Take.from_text(text)) else Take.from_text(text)
}

fn show(take entry: Entry) {
  @entries.retain(other => other.key != entry.key)
  @entries.push(entry)
  @entries.sort_by(it => it.number)
}

// Does nothing until the line is finished.
pub fn keep() {
  :finished(plot, first_length) = easel.picture.stage else return
  run(:store(Take { choices: studio.choices, plot, first_length }))
}

// Tabs take turns, so that two can't both use the next number or the last place. A browser has
// locks only for https and localhost.
fn store_in_turn(offered: Take) {
  if not navigator.supports("locks") { return await store(offered) }
  _ = await navigator.locks.request(key_prefix, _ => await store(offered)) catch _ {
    say_not_kept()
  }
}

fn store(offered: Take) {
  claim Storage.set_file.calls.size <= 1
  claim before Storage.set_file(key, file) {
    file is not none
      and last verdict_on(offered) returned :added(number)
      and last key_for(number, _) returned made
      and made == key
  }

  await look()
  if @reading == :refused { return say_not_kept() }
  match verdict_on(offered, @entries) {
    :there_already(number) => toasts.show("This line is on the shelf already, as Take {number}.")
    :no_number_above(highest) => toasts.show(
      "There's no number left for a new take. Remove Take {highest} first.",
      kind: :warning,
    )
    :full =>
      toasts.show("The shelf is full, with {most_takes} takes. Remove one first.", kind: :warning)
    :added(number) => {
      key = key_for(number, page.uuid())
      file = Files.from_bytes("take.json", "application/json", offered.text().bytes)
      if not await Storage.set_file(key, file) { return say_not_kept() }
      show(Entry { key, number, kept: offered })
      toasts.show("Kept as Take {number}.", kind: :success)
    }
  }
}

fn say_not_kept() {
  toasts.show("This take couldn't be kept, since the browser wouldn't store it.", kind: :error)
}

// Returns false if the take is damaged, or needs a thaw.
pub fn open(entry: Entry) -> Bool {
  kept = entry.kept else return false
  if not studio.open(kept) {
    toasts.show(
      "Take {entry.number} has other points where the sheet is frozen. Thaw first.",
      kind: :warning,
    )
    return false
  }

  plotting.stop_playback()
  true
}

pub action ask_to_remove(key: Text, number: Int) {
  skip if running

  is_sure = await dialog.confirm(
    "Remove Take {number}?",
    detail: "Its line may never grow the same way again. The sheet stays as it is.",
    accept: "Remove",
    is_destructive: true,
  )

  if is_sure { run(:erase(key)) }
}

fn erase(key: Str) {
  if await Storage.set_file(key, none) {
    @entries.retain(entry => entry.key != key)
  } else {
    toasts.show("That take couldn't be removed, since the browser refused.", kind: :error)
  }
}
