// The plotter's settings, the figures for the finished line, and the buttons that save it.
import icons { Icon }
import ../easel
import ../plotter/machine { Paper }
import ../plotter/timing { in_words, meters }
import ../plotting { adjust }
import ./shelf_panel { KeepButton }
import ./slider { Slider }

pub const unknown = "…"

pub view PlotterPanel() {
  <section class="panel" aria-labelledby="plotter-title">
    <h2 id="plotter-title">"Plotter"</h2>
    <div class="segmented" role="group" aria-label="Paper">
      for paper in Paper.all {
        <button
          aria-pressed={plotting.plotter.paper == paper}
          on.click={adjust(it => it.paper = paper)}
        >
          {paper.label}
        </button>
      }
    </div>
    <Settings/>
    <div class="results"><Figures/><WatchButton/></div>
    <Actions/>
  </section>
}

view Settings() {
  <Slider
    label="Pen"
    amount={plotting.plotter.pen}
    low={machine.thinnest_pen}
    high={machine.thickest_pen}
    reading="{plotting.plotter.pen_mm().to_fixed(1)} mm"
    on.slide={adjust(it => it.pen = value)}
  />
  <Slider
    label="Speed"
    amount={plotting.plotter.speed}
    low={machine.lowest_speed}
    high={machine.highest_speed}
    reading="{plotting.plotter.speed} mm/s"
    on.slide={adjust(it => it.speed = value)}
  />
  <Slider
    label="Acceleration"
    amount={plotting.plotter.acceleration}
    low={machine.lowest_acceleration}
    high={machine.highest_acceleration}
    step={50}
    reading="{plotting.plotter.acceleration} mm/s²"
    on.slide={adjust(it => it.acceleration = value)}
  />
}

view Figures() {
  live length =
    easel.picture.plot().map(plot => "{meters(plot.tour, plotting.plotter).to_fixed(1)} m")
  live time = plotting.timetable.map(it => in_words(it.seconds()))

  <dl class="figures">
    <div class="time"><dt>"Estimated drawing time"</dt><dd>{@time else unknown}</dd></div>
    <div><dt>"Points"</dt><dd>{easel.picture.stipple.points.size.with_commas()}</dd></div>
    <div><dt>"Length"</dt><dd>{@length else unknown}</dd></div>
  </dl>
}

fn watch_or_stop() {
  plotting.toggle_playback()
  Window.scroll_into_view("sheet")
}

live is_ready = easel.picture.plot() is not none

view WatchButton() {
  <button class="watch" disabled={not @is_ready} on.click={watch_or_stop()}>
    if plotting.pen_seconds is none {
      <Icon name={icons.play}/>
      "Watch the pen"
    } else {
      <Icon name={icons.square}/>
      "Stop the pen"
    }
  </button>
}

view Actions() {
  <div class="pair">
    <button class="primary" disabled={not @is_ready} on.click={plotting.save(:svg)}>
      <Icon name={icons.download}/>
      "Save as SVG"
    </button>
    <button class="primary" disabled={not @is_ready} on.click={plotting.save(:gcode)}>
      <Icon name={icons.download}/>
      "Save as G-code"
    </button>
  </div>
  <KeepButton/>
  <p class="hint plotter-note">
    if plotting.pen_seconds is some(seconds) {
      "This much would take {in_words(seconds)}."
    } else if @is_ready {
      "One closed path at true size. The pen never lifts."
    } else if easel.picture.stage is :unjoinable {
      "There's no line to save."
    } else {
      "Saving waits until no crossings remain."
    }
  </p>
}
