// The file for the plotter. It takes a Plot, so a line that still has a crossing can't be saved.
import ../line/crossings { Plot }
import ../line/geometry { Point, sheet_height, sheet_width }
import ../line/path_data { closed_line, goes_round }
import ./machine { Machine, Paper, in_mm }
import ./timing { in_words, meters, schedule }

pub data SvgFile { name: Text, text: Text }

// The last thing in the file is a `d` that goes round the stops.
pub spec fn draws(file: [u8], stops: [Point]) -> Bool {
  [.., name, path, end] = file.parts('"') else return false
  name == " d=" and goes_round(path, stops) and end == "/>\n</svg>\n"
}

// The path keeps the sheet's whole numbers, and the viewBox scales them to the paper. Rounding them
// to millimeters could have brought a crossing back.
pub fn svg_file(plot: Plot, machine: Machine) -> SvgFile {
  claim draws(result.text, plot.tour.stops())

  time = in_words(schedule(plot.tour, machine).seconds())
  paper = machine.paper
  path = closed_line(plot.tour.stops())
  text = """
    <?xml version="1.0" encoding="UTF-8"?>
    <svg xmlns="http://www.w3.org/2000/svg" width="{in_mm(paper.width)}mm" height="{in_mm(paper.height)}mm" viewBox="{view_box(machine)}">
      <title>A Smile in One Line</title>
      <desc>{description(plot, machine, time)}</desc>
      <path fill="none" stroke="black" stroke-width="{machine.line_width().to_fixed(2)}" stroke-linejoin="round" d="{path}"/>
    </svg>

    """

  proof ends_in_the_path(text, path, plot.tour.stops())
  SvgFile { name: "{file_stem(paper, time)}.svg", text }
}

// The name without its ending, which the G-code shares.
pub fn file_stem(paper: Paper, time: Str) -> Text { "smile-{paper.name}-{time.replace(" ", "")}" }

// The whole of the paper in the sheet's units, with the sheet in its middle.
fn view_box(machine: Machine) -> Text {
  width = in_mm(machine.paper.width) / machine.mm_per_unit()
  height = in_mm(machine.paper.height) / machine.mm_per_unit()
  (left, top) = ((F64(sheet_width) - width) / 2.0, (F64(sheet_height) - height) / 2.0)
  [left, top, width, height].map(it => it.to_fixed(2)).join(" ")
}

fn description(plot: Plot, machine: Machine, time: Str) -> Text {
  "One closed line through {plot.tour.size().with_commas()} points, "
    + "{meters(plot.tour, machine).to_fixed(1)} m long, with no crossings. "
    + "Estimated drawing time: {time}, at {machine.speed} mm/s and {machine.acceleration} mm/s²."
}

proof fn ends_in_the_path(file: [u8], path: [u8], stops: [Point]) {
  spec ending = "\" d=\"" + path + "\"/>\n</svg>\n"

  require goes_round(path, stops) and not path.has('"') and file.ends_with(ending)

  claim draws(file, stops)
}
