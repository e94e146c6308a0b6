// The plotter, and the paper and pen that are in it.
import json { Json }

// Sizes are in microns, so that every place on the paper is a whole number. `unit` is the size of
// one of the sheet's units, and the sheet is centered on the paper.
pub table Paper | label: Str | width: Int | height: Int | unit: Int {
  a5            | "A5"       | 148_000    | 210_000     | 32
  a4            | "A4"       | 210_000    | 297_000     | 45
  letter        | "Letter"   | 215_900    | 279_400     | 45
  a3            | "A3"       | 297_000    | 420_000     | 65
}

pub Paper is Json

pub fn in_mm(microns: Int) -> F64 { F64(microns) / 1000.0 }

// In tenths of a millimeter.
pub const thinnest_pen = 1
pub const thickest_pen = 10
pub type PenWidth = Int where thinnest_pen <= it <= thickest_pen

// In millimeters a second.
pub const lowest_speed = 5
pub const highest_speed = 150
pub type Speed = Int where lowest_speed <= it <= highest_speed

// In millimeters a second, each second.
pub const lowest_acceleration = 100
pub const highest_acceleration = 3000
pub type Acceleration = Int where lowest_acceleration <= it <= highest_acceleration

pub data Machine is Json {
  paper: Paper = :a4,
  pen: PenWidth = 4,
  speed: Speed = 40,
  acceleration: Acceleration = 800,
}

// The size on paper of one of the sheet's units.
pub fn Machine.mm_per_unit(self) -> F64 { in_mm(@paper.unit) }

pub fn Machine.pen_mm(self) -> F64 { F64(@pen) / 10.0 }

// The width of the line, in the sheet's units.
pub fn Machine.line_width(self) -> F64 { @pen_mm() / @mm_per_unit() }
