// The plotter's settings, what they make of the finished line, playing it back and saving it.
import storage
import widgets/toasts
import ./easel
import ./plotter/gcode_file { gcode_file, plots }
import ./plotter/machine { Machine }
import ./plotter/route { route }
import ./plotter/svg_file { draws, svg_file }
import ./plotter/timing { Schedule, schedule }
import ./unsaved

// However long the plotter would take, its playback takes this long.
const playback_ms = 20_000.0

live kept_plotter = storage.slot("plotter", Machine {}, shows_notice: false)
pub live plotter = @kept_plotter.value

// This is none until the line is finished.
pub live timetable = easel.picture.plot().map(plot => schedule(plot.tour, @plotter))

// How much of the drawing has been played back, from 0 to 1, or none if it isn't playing.
var played: F64? = none

// The plotter's own time at that moment of the playback.
pub live pen_seconds = seconds_at(@played, @timetable)

fn seconds_at(part: F64?, plan: Schedule?) -> F64? { (try part) * (try plan).seconds() }

pub fn toggle_playback() {
  @played = if @played is none { 0.0 } else { none }
}

pub fn stop_playback() { @played = none }

task play_back {
  run while @played is not none

  var last_frame = await Window.next_frame()
  while @played is some(part) and part < 1.0 and @timetable is not none {
    now = await Window.next_frame()

    // A hidden tab gets no frames, so a long gap counts as a short one.
    @played = part + min(now - last_frame, 250.0) / playback_ms
    last_frame = now
  }

  @played = none
}

pub fn adjust(change: fn(edit Machine)) {
  var changed = copy @plotter
  change(edit changed)
  @kept_plotter.set(changed)
  unsaved.report(:plotter, @kept_plotter.has_failed)
}

pub type Format = svg | gcode

// Does nothing until the line is finished.
pub fn save(format: Format) {
  claim before Files.from_bytes(_, _, bytes) {
    old easel.picture.stage is :finished(plot, _) and match format {
      :svg => draws(bytes, plot.tour.stops())
      :gcode => plots(bytes, route(plot, old @plotter.paper).places, old @plotter.speed)
    }
  }

  claim before Files.download(file) {
    last Files.from_bytes returned made and identical(made, file)
  }

  // It takes none of the easel's five ways to change the sheet, and stores nothing.
  claim never uses easel.regrow
  claim never uses easel.grow
  claim never uses easel.open
  claim never uses easel.freeze
  claim never uses easel.thaw
  claim never uses Storage

  plot = easel.picture.plot() else return
  match format {
    :svg => {
      file = svg_file(plot, @plotter)
      download(file.name, "image/svg+xml", file.text)
    }
    :gcode => {
      file = gcode_file(plot, @plotter)

      // Given a type for text, a phone's browser may add .txt to the name.
      download(file.name, "application/octet-stream", file.text)
      if not file.is_rounded {
        toasts.show("Its places aren't rounded, since that would make the line touch itself.")
      }
    }
  }
}

fn download(name: Str, content_type: Str, text: Str) {
  Files.download(Files.from_bytes(name, content_type, text.bytes))
  toasts.show("Saved {name}", kind: :success)
}
