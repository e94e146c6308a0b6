// A take's picture and its figures.
import ../choices { smile_name }
import ../line/path_data { closed_line }
import ../takes/taken { Take }
import ./sheet { paper_box }

pub view Drawing(kept: Take, label: Str, line_width: F64) {
  live path = closed_line(kept.plot.tour.stops())

  <svg class="drawing" viewBox={paper_box} role="img" aria-label={label}>
    <path d={@path} stroke-width={line_width}/>
  </svg>
}

pub view TakeFigures(kept: Take) {
  <div class="take-figures">
    <p>"{smile_name(kept.choices.face.mouth)}, {kept.choices.detail.label}"</p>
    <p class="hint">"{kept.plot.tour.size().with_commas()} points"</p>
  </div>
}
