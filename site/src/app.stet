import ./views/controls { Controls }
import ./views/progress { Progress }
import ./views/sheet { Sheet }
import ./views/stage { Stage }

view Page() {
  <main class="studio dark">
    <header>
      <h1>"A Smile in One Line"</h1>
      <p>"Pose her, move the lamp, and watch one unbroken line find the shadows."</p>
    </header>
    <section class="sitter" aria-label="The sitter">
      <Stage/>
      <Controls/>
    </section>
    <section class="easel" aria-label="The drawing">
      <Sheet/>
      <Progress/>
    </section>
  </main>
}
