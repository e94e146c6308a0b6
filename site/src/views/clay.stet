// Draws tones in SVG, as a stack of ever darker washes. Each covers all that reaches its level.
import ../line/tones { Tones, columns, rows }

const wash_count = 20

// Only every second row is drawn, which is plenty for a small picture.
const row_step = 2

// The path of each wash, from the lightest up. It's a level stroke for each run of dark cells.
fn washes(tones: Tones) -> List<Text> {
  var paths = List<Text>.filled(wash_count, "")
  for row in 0..rows by row_step {
    var open = 0
    for column in 0..=columns {
      darkness = if column < columns { tones.cell(column, row) } else { 0.0 }
      wanted = (darkness * F64(wash_count)).ceil().to_int_clamped(0, wash_count)
      for wash in open..wanted { paths[wash].add("M{column} {row + 1}") }
      for wash in wanted..open { paths[wash].add("H{column}") }
      open = wanted
    }
  }

  paths
}

pub view Clay(tones: Tones) {
  live paths = washes(tones)

  <svg class="clay" viewBox="0 0 {columns} {rows}" role="img" aria-label="The sculpted face">
    <g stroke-width={row_step} shape-rendering="crispEdges">
      for level, path in @paths key level {
        <path d={path} stroke="hsl(28 {38 - level}% {92 - level * 84 / wash_count}%)"/>
      }
    </g>
  </svg>
}
