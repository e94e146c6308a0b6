// The sheet of paper, with the points or the line as far as it has grown.
import extra/zoomable { Zoomable }
import ../easel
import ../line/crossings { Crossing }
import ../line/geometry { Point, sheet_height, sheet_width }
import ../line/joining { loop_so_far }
import ../line/path_data { closed_line, dots, open_line }
import ../line/portrait { Stage, joining_steps }
import ../line/tour { Tour }
import ../plotting
import ./frost { Place }

// The bare paper round the drawing, in the sheet's units.
const margin = 200
const paper_width = sheet_width + 2 * margin
const paper_height = sheet_height + 2 * margin
pub const paper_box = "{-margin} {-margin} {paper_width} {paper_height}"

// A theme may darken any box's background, but it leaves a shape alone, as it does the ink.
pub view BarePaper() {
  <rect class="paper" x={-margin} y={-margin} width={paper_width} height={paper_height}/>
}

pub view Sheet() {
  live stage = easel.picture.stage
  live shows_points = @stage is :spacing(_) | :joining(_, _) | :unjoinable

  <div class="sheet" id="sheet">
    <Zoomable label="The sheet">
      <svg
        viewBox={paper_box}
        role="img"
        aria-label="The portrait"
        class.circling={frost.is_circling}
        on.pointerdown={frost.begin_circle(event, place_of(event))}
        on.pointermove={frost.stretch_circle(event, place_of(event))}
        on.pointerup={frost.finish_circle(event)}
        on.pointercancel={frost.stop_circling()}
      >
        <BarePaper/>
        <frost.Areas/>
        if @shows_points { <Points/> }
        <path
          class="line"
          class.faint={plotting.pen_seconds is not none}
          d={line_of(@stage)}
          stroke-width={plotting.plotter.line_width()}
        />
        if @stage is :untangling(tangle) | :knotted(tangle) {
          <path class="crossed" d={crossed_strokes(tangle.tour, tangle.crossings)}/>
        }
        if plotting.pen_seconds is some(seconds) { <Playback seconds={seconds}/> }
      </svg>
    </Zoomable>
  </div>
}

// The place that's under the pointer, however far the sheet is zoomed.
fn place_of(event: PointerEvent) -> Place {
  scale = F64(paper_width) / event.width
  Place { x: event.x * scale - F64(margin), y: event.y * scale - F64(margin) }
}

view Points() {
  live points = easel.picture.stipple.points

  <path class="points" d={dots(@points)}/>
}

view Playback(seconds: F64) {
  live drawn = drawn_after(seconds)

  <path class="drawn" d={open_line(@drawn)} stroke-width={plotting.plotter.line_width()}/>
  if @drawn.last() is some(pen) { <circle class="pen" cx={pen.x} cy={pen.y} r="34"/> }
}

fn drawn_after(seconds: F64) -> List<Point> {
  plot = easel.picture.plot() else return []
  (plotting.timetable else return []).drawn_after(seconds, plot.tour)
}

fn line_of(stage: Stage) -> Text {
  match stage {
    :spacing(_) | :unjoinable => ""
    :joining(tour, done) => closed_line(loop_so_far(tour, done, joining_steps))
    :untangling(tangle) | :knotted(tangle) => closed_line(tangle.tour.stops())
    :finished(plot, _) => closed_line(plot.tour.stops())
  }
}

fn crossed_strokes(tour: Tour, crossings: [Crossing]) -> Text {
  var path = ""
  for place in Set.of(crossings.flat_map(it => [it.early, it.late])) {
    stroke = tour.stroke(place)
    path.add("M{stroke.from.x} {stroke.from.y}L{stroke.to.x} {stroke.to.y}")
  }

  path
}
