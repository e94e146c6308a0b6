// The shelf, with a card for each take, and the button that keeps one.
import icons { Icon }
import ../easel
import ../shelf
import ../takes/shelving { Entry, most_takes }
import ./comparison { CompareButton, PickingNote }
import ./take_parts { Drawing, Marks, OpenButton, TakeFigures }

// The small pictures don't follow the pen's width, so that its slider needn't draw them again.
const small_line_width = 14.0

pub view KeepButton() {
  <div class="pair">
    <button disabled={easel.picture.plot() is none} on.click={shelf.keep()}>
      <Icon name={icons.bookmark_plus}/>
      "Keep this take"
    </button>
    <button class="ghost" on.click={go_to_shelf()}>
      <Icon name={icons.arrow_down}/>
      "Go to the shelf"
    </button>
  </div>
}

fn go_to_shelf() {
  Window.focus("shelf")
  Window.scroll_to("shelf")
}

pub view ShelfPanel() {
  <section class="panel shelf" id="shelf" aria-labelledby="shelf-title" tabindex="-1">
    <h2 id="shelf-title">"Shelf"</h2>
    <p class="hint shelf-note" role="status">
      match shelf.reading {
        :under_way => "Reading the shelf…"
        :refused => "The browser won't let this page read its shelf."
        :done
          if shelf.entries.is_empty() => "There are no takes yet. Keep a finished line, and you can bring it back stroke for stroke."
        :done => "{shelf.entries.size} of {most_takes} takes."
      }
    </p>
    <ul class="takes">
      for entry in shelf.entries key entry.key { <Card entry={entry}/> }
    </ul>
  </section>
}

view Card(entry: Entry) {
  <li class="take" data-key={entry.key}>
    <div class="title">
      <h3>"Take {entry.number}"</h3>
      if entry.kept is some(kept) { <Marks kept={kept}/> }
    </div>
    if entry.kept is some(kept) {
      <div class="small-picture">
        <Drawing kept={kept} label="Take {entry.number}'s line" line_width={small_line_width}/>
      </div>
      <TakeFigures entry_key={entry.key} kept={kept}/>
    } else {
      <div class="small-picture damaged"><Icon name={icons.image_off}/>"Damaged"</div>
      <p class="hint">"What was stored for this take is spoiled, so it can only be removed."</p>
    }
    <PickingNote entry={entry}/>
    <div class="buttons">
      if entry.kept is not none {
        <OpenButton entry={entry}/>
        <CompareButton entry={entry}/>
      }
      <button
        class="ghost small"
        aria-label="Remove Take {entry.number}"
        on.click={shelf.ask_to_remove(entry.key, entry.number)}
      >
        "Remove"
      </button>
    </div>
  </li>
}
