// The plotter, and the paper and pen that are in it.
import json { Json }
import ../line/geometry { sheet_width }

// Sizes are in millimeters. The drawing is centered on the paper.
pub table Paper | label: Str | width: F64 | height: F64 | drawing_width: F64 {
  a5            | "A5"       | 148.0      | 210.0       | 128.0
  a4            | "A4"       | 210.0      | 297.0       | 180.0
  letter        | "Letter"   | 215.9      | 279.4       | 180.0
  a3            | "A3"       | 297.0      | 420.0       | 260.0
}

pub Paper is Json

// In tenths of a millimeter.
pub const thinnest_pen = 1
pub const thickest_pen = 10
pub type PenWidth = Int where thinnest_pen <= it <= thickest_pen

// In millimeters a second.
pub const lowest_speed = 5
pub const highest_speed = 150
pub type Speed = Int where lowest_speed <= it <= highest_speed

// In millimeters a second, each second.
pub const lowest_acceleration = 100
pub const highest_acceleration = 3000
pub type Acceleration = Int where lowest_acceleration <= it <= highest_acceleration

pub data Machine is Json {
  paper: Paper = :a4,
  pen: PenWidth = 4,
  speed: Speed = 40,
  acceleration: Acceleration = 800,
}

// The size on paper of one of the sheet's units.
pub fn Machine.mm_per_unit(self) -> F64 { @paper.drawing_width / F64(sheet_width) }

pub fn Machine.pen_mm(self) -> F64 { F64(@pen) / 10.0 }

// The width of the line, in the sheet's units.
pub fn Machine.line_width(self) -> F64 { @pen_mm() / @mm_per_unit() }
