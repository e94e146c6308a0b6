import ../line/geometry { Point }
import ../line/samples { points_at, tour_of }
import ./svg_file { svg_file }

const triangle: List<Point> = points_at([(2000, 4010), (1010, 990), (3030, 1000)])

fn plot_of(stops: [Point]) -> Plot { Plot(tour_of(stops)) else panic("that line crosses itself") }

test "the file has a row for each stroke, between the pen's going down and its coming up" {
  file = gcode_file(plot_of(triangle), Machine {})
  expect file.name == "smile-a4-10s.gcode" and file.is_rounded
  expect file.text == """
    ; A Smile in One Line, A4, 10 s
    G21
    G90
    G0 Z5
    G0 X105.0 Y80.6
    G1 Z0 F2400
    G1 X60.5 Y216.5
    G1 X151.4 Y216.0
    G1 X105.0 Y80.6
    G0 Z5
    M2

    """
}

test "another paper has its own places and time" {
  letter = gcode_file(plot_of(triangle), Machine { paper: :letter }).text.lines()
  expect letter[0] == "; A Smile in One Line, Letter, 10 s"
  expect letter[6..9] == ["G1 X63.4 Y207.7", "G1 X154.3 Y207.2", "G1 X108.0 Y71.8"]

  a5 = gcode_file(plot_of(triangle), Machine { paper: :a5 }).text.lines()
  expect a5[0] == "; A Smile in One Line, A5, 7 s"
  expect a5[6..9] == ["G1 X42.3 Y153.3", "G1 X107.0 Y153.0", "G1 X74.0 Y56.7"]
}

test "a line that tenths would spoil is written exactly" {
  stops = points_at([(2000, 2500), (2001, 2500), (3002, 1001), (1000, 1000)])
  file = gcode_file(plot_of(stops), Machine {})
  expect not file.is_rounded
  expect file.text.lines()[4..] == [
    "G0 X105.0 Y148.5",
    "G1 Z0 F2400",
    "G1 X105.045 Y148.5",
    "G1 X150.090 Y215.955",
    "G1 X60.0 Y216.0",
    "G1 X105.0 Y148.5",
    "G0 Z5",
    "M2",
  ]
}

test "the file has the SVG's name and the speed, and not the pen's width" (machine: Machine) {
  plot = plot_of(triangle)
  file = gcode_file(plot, machine)
  expect file.name == svg_file(plot, machine).name.replace(".svg", ".gcode")
  expect file.text.lines().filter(row => row.has('Z'))
    == ["G0 Z5", "G1 Z0 F{machine.speed * 60}", "G0 Z5"]
  expect file == gcode_file(plot, Machine { ..machine, pen: 1 })
}
