// The file for the plotter. It takes a Plot, so a line that still has a crossing can't be saved.
import ../line/crossings { Plot }
import ../line/geometry { sheet_height, sheet_width }
import ../line/path_data { closed_line }
import ./machine { Machine }
import ./timing { in_words, meters, schedule }

pub data SvgFile { name: Text, text: Text }

// The path keeps the sheet's whole numbers, and the viewBox scales them to the paper. Rounding them
// to millimeters could have brought a crossing back.
pub fn svg_file(plot: Plot, machine: Machine) -> SvgFile {
  time = in_words(schedule(plot.tour, machine).seconds())
  paper = machine.paper
  text = """
    <?xml version="1.0" encoding="UTF-8"?>
    <svg xmlns="http://www.w3.org/2000/svg" width="{paper.width}mm" height="{paper.height}mm" viewBox="{view_box(machine)}">
      <title>A Smile in One Line</title>
      <desc>{description(plot, machine, time)}</desc>
      <path fill="none" stroke="black" stroke-width="{machine.line_width().to_fixed(2)}" stroke-linejoin="round" d="{closed_line(plot.tour.stops())}"/>
    </svg>

    """

  SvgFile { name: "smile-{paper.name}-{time.replace(" ", "")}.svg", text }
}

// The whole of the paper in the sheet's units, with the sheet in its middle.
fn view_box(machine: Machine) -> Text {
  width = machine.paper.width / machine.mm_per_unit()
  height = machine.paper.height / machine.mm_per_unit()
  (left, top) = ((F64(sheet_width) - width) / 2.0, (F64(sheet_height) - height) / 2.0)
  [left, top, width, height].map(it => it.to_fixed(2)).join(" ")
}

fn description(plot: Plot, machine: Machine, time: Str) -> Text {
  "One closed line through {plot.tour.size().with_commas()} points, "
    + "{meters(plot.tour, machine).to_fixed(1)} m long, with no crossings. "
    + "Estimated drawing time: {time}, at {machine.speed} mm/s and {machine.acceleration} mm/s²."
}
