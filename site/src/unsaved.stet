// Which changes the browser hasn't stored, and whether to warn of that. A slot's own notice won't
// do, since it stays away once it's dismissed, however many more changes fail.

// Each is stored whole, so a change that's stored makes up for that part's earlier ones.
pub type Part = portrait | plotter

var unstored = Set<Part>()
var is_dismissed = false

pub live needs_warning = not @unstored.is_empty() and not @is_dismissed

// Call this after every try at storing.
pub fn report(part: Part, has_failed: Bool) {
  if has_failed {
    @unstored.add(part)
    @is_dismissed = false
  } else {
    _ = @unstored.swap_remove(part)
  }
}

pub fn dismiss() { @is_dismissed = true }
