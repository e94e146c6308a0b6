// The file for a plotter that reads G-code. Like the SVG, it can only be made of a Plot.
import ../line/crossings { Plot }
import ./machine { Machine, Speed }
import ./route { Place, route }
import ./svg_file { file_stem }
import ./timing { in_words, schedule }

pub data GcodeFile { name: Text, text: Text, is_rounded: Bool }

// Reads every row of the file as a plotter would. The pen goes to the first place while it's up,
// comes down, draws to each of the others and back to the first, and comes up. That's all it does.
pub spec fn plots(file: [u8], places: [Place], speed: Speed) -> Bool {
  rows = file.parts('\n')
  end = places.size + 6
  places.size > 0
    and rows.size == end + 3
    and rows[0].first() == ';'
    and rows[1] == "G21"
    and rows[2] == "G90"
    and rows[3] == "G0 Z5"
    and moves_to(rows[4], "G0", places[0])
    and rows[5] == "G1 Z0 F" + signed_decimal(speed * 60)
    and (every i in 1..places.size { moves_to(rows[5 + i], "G1", places[i]) })
    and moves_to(rows[end - 1], "G1", places[0])
    and rows[end] == "G0 Z5"
    and rows[end + 1] == "M2"
    and rows[end + 2] == ""
}

spec fn moves_to(row: [u8], command: [u8], place: Place) -> Bool {
  [first, x, y] = row.parts(' ') else return false
  first == command
    and x.first() == 'X'
    and measures(x[1..], place.x)
    and y.first() == 'Y'
    and measures(y[1..], place.y)
}

// The number is that many microns, in millimeters. It has one decimal, unless it needs three.
spec fn measures(number: [u8], microns: Int) -> Bool {
  [whole, decimals] = number.parts('.') else return false
  parsed_int(whole) == microns / 1000
    and if microns % 100 == 0 {
      decimals == ['0' + microns % 1000 / 100]
    } else {
      decimals == ['0' + microns % 1000 / 100, '0' + microns % 100 / 10, '0' + microns % 10]
    }
}

pub fn gcode_file(plot: Plot, machine: Machine) -> GcodeFile {
  claim plots(result.text, route(plot, machine.paper).places, machine.speed)

  time = in_words(schedule(plot.tour, machine).seconds())
  way = route(plot, machine.paper)
  title = "A Smile in One Line, {machine.paper.label}, {time}"
  GcodeFile {
    name: "{file_stem(machine.paper, time)}.gcode",
    text: program(title, way.places, machine.speed),
    is_rounded: way.is_rounded,
  }
}

fn program(title: Str, places: [Place], speed: Speed) -> Text {
  proved require not title.has('\n') and places.size > 0
  proved require every place in places { place.x >= 0 and place.y >= 0 }
  claim plots(result, places, speed)

  var rows: List<Text> = [
    "; {title}",
    "G21",
    "G90",
    "G0 Z5",
    move_to("G0", places[0]),
    "G1 Z0 F{speed * 60}",
  ]
  for i in 1..places.size { rows.push(move_to("G1", places[i])) }
  rows += [move_to("G1", places[0]), "G0 Z5", "M2"]
  lines(rows)
}

// Ends each row with a newline, so nothing comes after the last one.
fn lines(rows: [Text]) -> Text {
  proved require rows.size > 0 and every row in rows { not row.has('\n') }
  claim result.bytes.parts('\n').size == rows.size + 1
  claim every i, row in rows { result.bytes.parts('\n')[i] == row }
  claim result.bytes.parts('\n')[rows.size] == ""

  rows.join("\n") + "\n"
}

fn move_to(command: Str, place: Place) -> Text {
  proved require (command == "G0" or command == "G1") and place.x >= 0 and place.y >= 0
  claim moves_to(result, command, place) and not result.has('\n')

  "{command} X{millimeters(place.x)} Y{millimeters(place.y)}"
}

fn millimeters(microns: Int) -> Text {
  proved require microns >= 0
  claim measures(result, microns) and not result.has(' ') and not result.has('\n')

  tenths = "{microns / 1000}.{microns % 1000 / 100}"
  if microns % 100 == 0 { tenths } else { "{tenths}{microns % 100 / 10}{microns % 10}" }
}
