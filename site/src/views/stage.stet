// The sitter in clay. Dragging her turns her head, and the lamp can be dragged round her.
import icons { Icon }
import ../choices { Choices }
import ../face/sitting { most_lamp_across, most_lamp_height, most_lean, most_turn }
import ../studio { choose }
import ./clay { Clay }

// How far from the middle the lamp can go, as a part of the stage's width or height.
const lamp_reach = 0.43

const degrees_per_pixel = 0.3

// A drag of the head remembers where it began, so that small movements aren't lost to rounding.
type Grip = lamp | head(x: F64, y: F64, turn: Int, nod: Int)

var grip: Grip? = none

// Only the pointer that took hold can drag, so a second finger doesn't make the head jump.
var holder = 0

fn take_hold(event: PointerEvent, wanted: Grip) {
  if event.button != 0 or @grip is not none { return }
  @grip = wanted
  @holder = event.id
}

fn let_go(event: PointerEvent) {
  if event.id == @holder { @grip = none }
}

fn head_grip(event: PointerEvent) -> Grip {
  pose = studio.choices.face.pose
  :head(event.x, event.y, pose.turn, pose.nod)
}

fn drag(event: PointerEvent) {
  if event.id != @holder { return }
  match @grip else return {
    :lamp => {
      across =
        angle((event.x / event.width - 0.5) / lamp_reach * F64(most_lamp_across), most_lamp_across)
      height =
        angle((0.5 - event.y / event.height) / lamp_reach * F64(most_lamp_height), most_lamp_height)
      choose(it => {
        it.lamp.across = across
        it.lamp.height = height
      })
    }
    :head(x, y, first_turn, first_nod) => {
      turn = angle(F64(first_turn) + (event.x - x) * degrees_per_pixel, most_turn)
      nod = angle(F64(first_nod) - (event.y - y) * degrees_per_pixel, most_lean)
      choose(it => {
        it.face.pose.turn = turn
        it.face.pose.nod = nod
      })
    }
  }
}

fn angle(degrees: F64, most: Int) -> Int { degrees.round().to_int_clamped(-most, most) }

fn percent_along(degrees: Int, most: Int) -> F64 {
  50.0 + 100.0 * lamp_reach * F64(degrees) / F64(most)
}

pub view Stage() {
  live left = percent_along(studio.choices.lamp.across, most_lamp_across)
  live top = percent_along(-studio.choices.lamp.height, most_lamp_height)

  <div
    class="stage"
    class.held={@grip is not none}
    on.pointerdown={take_hold(event, head_grip(event))}
    on.pointermove={drag(event)}
    on.pointerup={let_go(event)}
    on.pointercancel={let_go(event)}
  >
    <div class="glow" style.left="{@left}%" style.top="{@top}%"></div>
    <Clay tones={studio.tones}/>
    <div
      class="lamp"
      style.left="{@left}%"
      style.top="{@top}%"
      on.pointerdown={
        event.stop_propagation()
        take_hold(event, :lamp)
      }
      on.pointermove={}
    >
      <Icon name={icons.sun}/>
    </div>
  </div>
  <div class="caption">
    <p class="hint">"Drag her head, or drag the lamp."</p>
    <button class="ghost small" on.click={choose(it => it = Choices { detail: it.detail })}>
      <Icon name={icons.rotate_ccw}/>
      "Reset"
    </button>
  </div>
}
