import widgets/dialog
import widgets/toasts
import ./easel
import ./line/portrait
import ./memory
import ./plotting
import ./shelf
import ./studio
import ./views/comparison { Comparison }
import ./views/controls { Controls }
import ./views/frost
import ./views/line_panel { LinePanel }
import ./views/plotter_panel { PlotterPanel }
import ./views/progress { Progress }
import ./views/sheet { Sheet }
import ./views/shelf_panel { ShelfPanel }
import ./views/stage { Stage }
import ./views/unsaved_warning { UnsavedWarning }

// All that can be downloaded is the finished line, as `save` claims.
claim never uses Files.download except [plotting.save]

// A portrait is made only from what was kept, by a function that's private to the easel.
claim never uses portrait.Portrait.new except [easel.reopened]

// Only these change what's frozen, and they keep it for the next visit.
claim never uses portrait.Portrait.freeze except [studio.freeze]
claim never uses portrait.Portrait.thaw except [studio.thaw]

// A take's line never goes on the sheet without its choices.
claim never uses portrait.Portrait.open except [studio.put_on_sheet]

// All that's kept is the portrait as it stands, as `keep` claims.
claim never uses memory.keep except [studio.keep]

// Only these write to the shelf, and a take goes only once she has said yes.
claim never uses Storage.set_file except [shelf.store_in_turn, shelf.erase]
claim before shelf.erase(_) { dialog.confirm returned true }

// Nothing is thawed but from the panel that has the buttons for it.
claim never uses studio.thaw except [frost.Panel]

view Page() {
  <main class="studio dark" on.keydown.escape={frost.stop_circling()}>
    <header>
      <h1>"A Smile in One Line"</h1>
      <p>"Pose her, move the lamp, and watch one unbroken line find the shadows."</p>
    </header>
    <section class="sitter" aria-label="The sitter">
      <Stage/>
      <Controls/>
    </section>
    <div class="easel-column">
      <section class="easel" aria-label="The drawing">
        <Sheet/>
        <Progress/>
      </section>
    </div>
    <div class="plotter">
      <frost.Panel/>
      <LinePanel/>
      <PlotterPanel/>
    </div>
    <ShelfPanel/>
    <Comparison/>
    <dialog.ConfirmDialog/>
    <toasts.ToastList/>
    <UnsavedWarning/>
  </main>
}
