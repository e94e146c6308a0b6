// The plotter's settings, what they make of the finished line, playing it back and saving it.
import storage
import widgets/toasts
import ./easel
import ./plotter/machine { Machine }
import ./plotter/svg_file { draws, svg_file }
import ./plotter/timing { Schedule, schedule }

// However long the plotter would take, its playback takes this long.
const playback_ms = 20_000.0

live kept_plotter = storage.slot("plotter", Machine {})
pub live plotter = @kept_plotter.value

// This is none until the line is finished.
pub live timetable = easel.picture.plot().map(plot => schedule(plot.tour, @plotter))

// How much of the drawing has been played back, from 0 to 1, or none if it isn't playing.
var played: F64? = none

// The plotter's own time at that moment of the playback.
pub live pen_seconds = seconds_at(@played, @timetable)

fn seconds_at(part: F64?, plan: Schedule?) -> F64? { (try part) * (try plan).seconds() }

pub fn toggle_playback() {
  @played = if @played is none { 0.0 } else { none }
}

pub fn stop_playback() { @played = none }

task play_back {
  run while @played is not none

  var last_frame = await Window.next_frame()
  while @played is some(part) and part < 1.0 and @timetable is not none {
    now = await Window.next_frame()

    // A hidden tab gets no frames, so a long gap counts as a short one.
    @played = part + min(now - last_frame, 250.0) / playback_ms
    last_frame = now
  }

  @played = none
}

pub fn adjust(change: fn(edit Machine)) {
  var changed = copy @plotter
  change(edit changed)
  @kept_plotter.set(changed)
}

// Does nothing until the line is finished.
pub fn save() {
  claim before Files.from_bytes(_, _, bytes) {
    old easel.picture.stage is :finished(plot, _) and draws(bytes, plot.tour.stops())
  }

  claim before Files.download(file) {
    last Files.from_bytes returned made and identical(made, file)
  }

  plot = easel.picture.plot() else return
  file = svg_file(plot, @plotter)
  Files.download(Files.from_bytes(file.name, "image/svg+xml", file.text.bytes))
  toasts.show("Saved {file.name}", kind: :success)
}
