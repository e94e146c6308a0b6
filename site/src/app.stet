import widgets/toasts
import ./plotting
import ./views/controls { Controls }
import ./views/frost
import ./views/line_panel { LinePanel }
import ./views/plotter_panel { PlotterPanel }
import ./views/progress { Progress }
import ./views/sheet { Sheet }
import ./views/stage { Stage }

// `save` takes a Plot, so nothing can be downloaded while a crossing remains.
claim never uses Files.download except [plotting.save]

view Page() {
  <main class="studio dark" on.keydown.escape={frost.stop_circling()}>
    <header>
      <h1>"A Smile in One Line"</h1>
      <p>"Pose her, move the lamp, and watch one unbroken line find the shadows."</p>
    </header>
    <section class="sitter" aria-label="The sitter">
      <Stage/>
      <Controls/>
    </section>
    <section class="easel" aria-label="The drawing">
      <Sheet/>
      <Progress/>
    </section>
    <div class="plotter">
      <frost.Panel/>
      <LinePanel/>
      <PlotterPanel/>
    </div>
    <toasts.ToastList/>
  </main>
}
