import browser

// How many pixels a finger has to go before its direction counts.
const least_travel = 8.0

// A browser moves the knob as soon as a finger lands, and may go on moving it while it scrolls. So
// what it offers counts only once the finger goes sideways, or lifts where it landed.
type Finger = landed(x: F64, y: F64, offered: Int?) | sliding(first_amount: Int) | scrolling

fn touches_of(handle: EventHandle) -> List<Touch> {
  browser.event_of(handle)?.as<TouchEvent>()?.target_touches else []
}

// A labeled slider, with its number beside it, or else a `reading` of that.
pub view Slider(
  label: Str,
  amount: Int,
  low: Int = 0,
  high: Int = 100,
  step: Int = 1,
  reading: Str? = none,
  on.slide: Int,
) {
  live shown = reading.map(it => copy it) else "{amount}"
  var finger: Finger? = none

  // A touch that can't be canceled has landed on a page that's still gliding, to stop it.
  var is_braking = false

  fn land(handle: EventHandle) {
    [touch] = touches_of(handle) else return
    @finger = :landed(touch.client_x, touch.client_y, none)
    @is_braking = browser.event_of(handle)?.cancelable == false
  }

  fn follow(handle: EventHandle) {
    some(:landed(x, y, _)) = @finger else return
    touch = touches_of(handle).first() else return
    (across, down) = ((touch.client_x - x).abs(), (touch.client_y - y).abs())
    @finger = if across.hypot(down) < least_travel {
      :landed(x, y, none)
    } else if across > down {
      :sliding(amount)
    } else {
      :scrolling
    }
  }

  // The browser has the last word on what's a scroll.
  fn give_way() {
    if @finger is some(:sliding(first_amount)) { on.slide(first_amount) }
    if @finger is not none { @finger = :scrolling }
  }

  fn lift(handle: EventHandle) {
    if not touches_of(handle).is_empty() { return }
    if @finger is some(:landed(_, _, some(offered))) and not @is_braking { on.slide(offered) }
    @finger = none
  }

  fn offer(offered: Int, handle: EventHandle) {
    match @finger {
      none | some(:sliding(_)) => return on.slide(offered)
      some(:landed(x, y, _)) => @finger = :landed(x, y, offered)
      some(:scrolling) => {}
    }

    // The knob goes back at once.
    if browser.event_of(handle)?.target?.as<HTMLInputElement>() is some(input) {
      input.value = "{amount}"
    }
  }

  <label class="slider">
    <span>{label}</span>
    <input
      type="range"
      aria-label={label}
      min={low}
      max={high}
      step={step}
      aria-valuetext={@shown}
      value={amount}
      on.input={offer(value, event.handle)}
      on.touchstart={land(event.handle)}
      on.touchmove={follow(event.handle)}
      on.pointercancel={give_way()}
      on.touchend={lift(event.handle)}
      on.touchcancel={@finger = none}
    />
    <span class="reading" aria-hidden="true">{@shown}</span>
  </label>
}
