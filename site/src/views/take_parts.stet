// A take's picture, its figures, its marks and the button that opens it.
import ../choices { smile_name }
import ../easel
import ../line/path_data { closed_line }
import ../plotter/timing { in_words }
import ../shelf
import ../shelf_times { seconds_for }
import ../studio
import ../takes/shelving { Entry }
import ../takes/taken { Take }
import ./comparison { stop_comparing }
import ./plotter_panel { unknown }
import ./sheet { BarePaper, paper_box }

pub view Drawing(kept: Take, label: Str, line_width: F64) {
  live path = closed_line(kept.plot.tour.stops())

  <svg class="drawing" viewBox={paper_box} role="img" aria-label={label}>
    <BarePaper/>
    <path d={@path} stroke-width={line_width}/>
  </svg>
}

pub view TakeFigures(entry_key: Str, kept: Take) {
  live time = seconds_for(entry_key).map(seconds => in_words(seconds))

  <div class="take-figures">
    <p>"{smile_name(kept.choices.face.mouth)}, {kept.choices.detail.label}"</p>
    <p class="hint">"{kept.plot.tour.size().with_commas()} points, {@time else unknown}"</p>
  </div>
}

pub view Marks(kept: Take) {
  live is_on_sheet = easel.picture.plot() is some(plot) and kept.is_same_as(studio.choices, plot)
  live needs_a_thaw = kept.needs_a_thaw(easel.last_frost)

  if @is_on_sheet { <span class="badge primary">"On the sheet"</span> }
  if @needs_a_thaw { <span class="badge icy">"Needs a thaw"</span> }
}

fn open(entry: Entry) {
  if not shelf.open(entry) { return }
  stop_comparing()
  Window.scroll_into_view("sheet")
}

pub view OpenButton(entry: Entry) {
  <button class="small" aria-label="Open Take {entry.number}" on.click={open(entry)}>"Open"</button>
}
