// The plotter's settings, what they make of the finished line, and saving it.
import widgets/toasts
import ./line/crossings { Plot }
import ./plotter/machine { Machine }
import ./plotter/svg_file { svg_file }
import ./plotter/timing { schedule }
import ./studio

pub var plotter = Machine {}

// This is none until the line is finished.
pub live timetable = studio.picture.plot().map(plot => schedule(plot.tour, @plotter))

pub fn adjust(change: fn(edit Machine)) { change(edit @plotter) }

pub fn save(plot: Plot) {
  file = svg_file(plot, @plotter)
  Files.download(Files.from_bytes(file.name, "image/svg+xml", file.text.bytes))
  toasts.show("Saved {file.name}", kind: :success)
}
