// Freezing: its buttons, the gesture and the keys that draw a circle, and the circles on the sheet.
import icons { Icon }
import widgets/shortcuts { Command }
import ../easel
import ../line/geometry { Point }
import ../line/stipple { Area, largest_radius, smallest_radius }
import ../studio

// A plain click freezes a circle of this size.
const click_radius = 300

// The keys start from a circle in the middle of the sheet, and change it by this much at a time.
const first_key_area = Area { center: Point { x: 2000, y: 2500 }, radius: click_radius }
const key_step = 25

// Where the pointer is, in the sheet's units. Unlike a Point, it may be off the sheet's edge.
pub data Place { x: F64, y: F64 }

// `pointer` is the id of the one that's drawing, so that a second finger can't interfere.
data Drag { pointer: Int, start: Place, is_stretched: Bool = false }

// A circle that the keys are placing has no drag.
data Draft { area: Area, drag: Drag? = none }

type Steering = move(right: Int, down: Int) | widen(Int) | freeze

const steering_keys: List<Command<Steering>> = [
  Command { id: :move(-key_step, 0), label: "Left", keys: "left" },
  Command { id: :move(key_step, 0), label: "Right", keys: "right" },
  Command { id: :move(0, -key_step), label: "Up", keys: "up" },
  Command { id: :move(0, key_step), label: "Down", keys: "down" },
  Command { id: :widen(key_step), label: "Larger", keys: "plus" },
  Command { id: :widen(key_step), label: "Larger", keys: "shift+plus" },
  Command { id: :widen(-key_step), label: "Smaller", keys: "-" },
  Command { id: :freeze, label: "Freeze", keys: "enter" },
]

pub var is_circling = false
var draft: Draft? = none
var listener = shortcuts.Listener()

live is_dragging = @draft is some(draft) and draft.drag is not none

fn start_circling() {
  @is_circling = true
  Window.scroll_into_view("sheet")
}

pub fn begin_circle(event: PointerEvent, place: Place) {
  if not @is_circling or event.button != 0 { return }

  // Otherwise the drag would pan the sheet too.
  event.stop_propagation()
  if not @is_dragging {
    @draft = Draft {
      area: Area { center: Point.nearest(place.x, place.y), radius: click_radius },
      drag: Drag { pointer: event.id, start: place },
    }
  }
}

pub fn stretch_circle(event: PointerEvent, place: Place) {
  if edit @draft is some(draft) and edit draft.drag is some(drag) and drag.pointer == event.id {
    moved = (place.x - drag.start.x).hypot(place.y - drag.start.y)
    if moved >= F64(smallest_radius) { drag.is_stretched = true }
    if drag.is_stretched {
      reach = (place.x - F64(draft.area.center.x)).hypot(place.y - F64(draft.area.center.y))
      draft.area.radius = reach.round().to_int_clamped(smallest_radius, largest_radius)
    }
  }
}

pub fn finish_circle(event: PointerEvent) {
  if @draft is some(draft) and draft.drag?.pointer == event.id {
    studio.freeze([draft.area])
    stop_circling()
  }
}

fn steer_circle(event: KeyEvent) {
  if not @is_circling or @is_dragging { return }
  var area = @draft?.area else first_key_area
  match @listener.press(event, steering_keys) else return {
    :move(right, down) =>
      area.center = Point.nearest(F64(area.center.x + right), F64(area.center.y + down))
    :widen(more) => area.radius = (area.radius + more).clamp(smallest_radius, largest_radius)
    :freeze => {
      // Until there's a circle to see, Enter only lets go of the button.
      if @draft is not none { studio.freeze([area]) }
      return stop_circling()
    }
  }

  @draft = Draft { area }
}

pub fn stop_circling() {
  @is_circling = false
  @draft = none
}

pub view Areas() {
  for area in easel.picture.stipple.areas key area {
    <circle class="frozen" cx={area.center.x} cy={area.center.y} r={area.radius}/>
  }
  if @draft is some(draft) {
    <circle class="draft" cx={draft.area.center.x} cy={draft.area.center.y} r={draft.area.radius}/>
  }
}

pub view Panel() {
  live areas = easel.picture.stipple.areas
  live circles = @areas.filter(area => not area.is_eye)
  live frozen_count = easel.picture.stipple.frozen_points().size

  <section class="panel" aria-labelledby="freeze-title" tabindex="-1">
    <h2 id="freeze-title">"Hold still"</h2>
    <div class="pair">
      <button
        class.icy={not studio.frozen_eyes.is_empty()}
        on.click={
          if studio.frozen_eyes.is_empty() {
            studio.freeze_eyes()
          } else {
            studio.thaw(studio.frozen_eyes)
          }
        }
      >
        <Icon name={icons.snowflake}/>
        if studio.frozen_eyes.is_empty() { "Freeze the eyes" } else { "Thaw the eyes" }
      </button>
      <button
        class.icy={@is_circling}
        aria-pressed={@is_circling}
        on.click={if @is_circling { stop_circling() } else { start_circling() }}
        on.keydown={steer_circle(event)}
      >
        <Icon name={icons.circle_dashed}/>
        "Freeze a circle"
      </button>
    </div>
    if not @circles.is_empty() {
      <div class="pair">
        <button class="ghost small" on.click={studio.thaw([@circles.last() else return])}>
          "Thaw the last circle"
        </button>
        <button class="ghost small" on.click={studio.thaw(@areas)}>"Thaw everything"</button>
      </div>
    }
    <p class="hint frost-note" role="status">
      if @is_circling {
        "Click the sheet, or drag out from the middle of what you want to keep. "
        "Or place a circle with the arrow keys, size it with + and −, and press Enter. "
        "Escape cancels."
      } else if @areas.is_empty() {
        "Frozen points stay put while you try other smiles."
      } else {
        "Holding {@frozen_count.with_noun("point", "points")} still."
        if studio.has_left_eyes_behind {
          " Her head has moved and the frozen eyes haven't. Thaw them to catch up."
        }
      }
    </p>
  </section>
}
