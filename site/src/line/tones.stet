// How dark the picture is, on a grid that covers the sheet.
import ./geometry { sheet_width }

pub const columns = 320
pub const rows = 400
pub const cell_count = columns * rows

// The side of a cell, in the sheet's units.
pub const cell_size = F64(sheet_width) / F64(columns)

// Each cell is from 0 for bare paper to 1 for black, a row at a time from the top.
pub data Tones { cells: List<F64> } where cells.size == cell_count

// Calls `darkness` with each cell's column and row.
pub fn Tones.of(darkness: fn(Int, Int) -> F64) -> Tones {
  Tones {
    cells: List.filled_by(cell_count, i => darkness(i % columns, i / columns).clamp(0.0, 1.0)),
  }
}

pub fn Tones.cell(self, column: Int, row: Int) -> F64 { @cells[row * columns + column] }

// The darkness at a place on the sheet. There's none off its edge.
pub fn Tones.at(self, x: F64, y: F64) -> F64 {
  column = (x / cell_size).floor().to_int(0, columns - 1) else return 0.0
  row = (y / cell_size).floor().to_int(0, rows - 1) else return 0.0
  @cell(column, row)
}
