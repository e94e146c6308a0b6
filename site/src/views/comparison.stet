// Picking two takes, and showing them large, with one zoom for both.
import fields
import icons { Icon }
import extra/data_table
import extra/zoomable { Zoom, Zoomable }
import widgets/dialog
import ../choices { Choices }
import ../plotting
import ../shelf
import ../takes/differences { differences }
import ../takes/shelving { Entry }
import ./take_parts { Drawing, Marks, OpenButton, TakeFigures }

var picked_keys = List<Text>()

// A take that has been removed, even by another tab, is no longer picked.
live picked = shelf.entries.filter(entry => @picked_keys.has(entry.key))

pub fn stop_comparing() { @picked_keys.clear() }

fn toggle(key: Str) {
  if @picked_keys.has(key) { return stop_comparing() }
  @picked_keys = @picked.map(entry => entry.key) + [key]
}

pub view CompareButton(entry: Entry) {
  live is_picked = @picked_keys.has(entry.key)

  <button
    class="small"
    aria-label="Compare Take {entry.number}"
    aria-pressed={@is_picked}
    on.click={toggle(entry.key)}
  >
    "Compare"
  </button>
}

pub view PickingNote(entry: Entry) {
  <div class="picking-note" role="status">
    if @picked_keys.has(entry.key) and @picked.size == 1 {
      <p>"Now press Compare on another take."</p>
    }
  </div>
}

pub view Comparison() {
  if @picked is [first, second] { <Pair first={first} second={second}/> }
}

view Pair(first: Entry, second: Entry) {
  var zoom = Zoom()

  <dialog.Dialog class="comparison" aria-labelledby="comparison-title" on.close={stop_comparing()}>
    <div class="title">
      <h2 id="comparison-title">"Takes {first.number} and {second.number}"</h2>
      <button class="ghost icon" aria-label="Close" on.click={stop_comparing()}>
        <Icon name={icons.x}/>
      </button>
    </div>
    <div class="pair-of-takes">
      <Side entry={first} zoom={edit @zoom}/>
      <Side entry={second} zoom={edit @zoom}/>
      if first.kept is some(a) and second.kept is some(b) {
        <Differences first={first.number} second={second.number} a={a.choices} b={b.choices}/>
      }
    </div>
  </dialog.Dialog>
}

view Side(entry: Entry, edit zoom: Zoom) {
  kept = entry.kept else return

  <div class="compared">
    <div class="large-picture">
      <Zoomable label="Take {entry.number}, large" zoom={edit @zoom} fills>
        <Drawing
          kept={kept}
          label="Take {entry.number}'s line"
          line_width={plotting.plotter.line_width()}
        />
      </Zoomable>
    </div>
    <div class="caption">
      <div class="title"><h3>"Take {entry.number}"</h3><Marks kept={kept}/></div>
      <TakeFigures entry_key={entry.key} kept={kept}/>
      <OpenButton entry={entry}/>
    </div>
  </div>
}

data Difference { choice: Text, first: Text, second: Text }
Difference is fields.Fields

view Differences(first: Int, second: Int, a: Choices, b: Choices) {
  live rows = differences(a, b).map(setting => Difference {
    choice: setting.label,
    first: setting.value_in(a).in_words(),
    second: setting.value_in(b).in_words(),
  })

  live columns = [
    data_table.column("choice", "Choice", sortable: false),
    data_table.column("first", "Take {first}", sortable: false, numeric: true),
    data_table.column("second", "Take {second}", sortable: false, numeric: true),
  ]

  live table = data_table.table(@rows, row => row.choice, @columns)

  <div class="differences">
    <h3>"What differs"</h3>
    if @rows.is_empty() {
      <p class="hint">"Only the lines. Their choices are the same."</p>
    } else {
      <data_table.Table table={@table} label="The choices that differ" cards={false}/>
    }
  </div>
}
