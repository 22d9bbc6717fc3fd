// The page's sliders. A browser moves the knob as soon as a finger lands, before anyone knows
// whether that finger has come to scroll, so these hold its value back until that's clear.
import ./lengths { centimeters, inches }

// In pixels. A browser has decided whether to scroll by the time that a finger has gone
// `least_drag`.
const tap_wobble = 6.0
const least_drag = 16.0

// `across` and `upright` are the furthest that the finger has been from where it landed.
type Touch {
  landing: PointerEvent,
  was: Int,
  wanted: Int,
  stops_a_scroll: Bool,
  across: F64 = 0.0,
  upright: F64 = 0.0,
  is_canceled: Bool = false,
}

fn Touch.is_drag(self) -> Bool { not @is_canceled and @across > max(@upright, least_drag) }

// A finger that comes down to stop the page from coasting isn't a tap.
fn Touch.is_tap(self) -> Bool { not @stops_a_scroll and @upright <= max(@across, tap_wobble) }

var is_scrolling = false

// Only a touch screen needs this, and it would move every page test to Chromium.
task hear_scrolling {
  while Window.matches_media("(any-pointer: coarse)") {
    await Window.wait_for(["scroll"])
    note_scrolling()
  }
}

action note_scrolling() {
  restart if running

  @is_scrolling = true
  await sleep(150ms)
  @is_scrolling = false
}

pub view Slider(amount: Int, on.slide: Int, ...input) {
  var touch: Touch? = none

  fn land(event: PointerEvent) {
    @touch = if event.touch or event.pen {
      Touch { landing: event, was: amount, wanted: amount, stops_a_scroll: @is_scrolling }
    } else {
      none
    }
  }

  fn move(event: PointerEvent) {
    if edit @touch is some(touch) and touch.landing.id == event.id {
      touch.across = max(touch.across, (event.client_x - touch.landing.client_x).abs())
      touch.upright = max(touch.upright, (event.client_y - touch.landing.client_y).abs())
    }
  }

  fn slide(to: Int) {
    if edit @touch is some(touch) {
      touch.wanted = to
      if not touch.is_drag() { return }
    }

    on.slide(to)
  }

  fn settle(at: Int) {
    if at != amount { on.slide(at) }
  }

  fn lift() {
    ended = @touch.take() else return
    settle(if ended.is_drag() or ended.is_tap() { ended.wanted } else { ended.was })
  }

  // The browser has taken the finger over, and may go on moving the knob until it lifts.
  fn cancel() {
    if edit @touch is some(touch) { touch.is_canceled = true }
    if @touch is some(touch) { settle(touch.was) }
  }

  <input
    type="range"
    step="5"
    value={amount}
    on.pointerdown={land(event)}
    on.pointermove={move(event)}
    on.input={slide(value)}
    on.pointerup={lift()}
    on.pointercancel={cancel()}
    on.touchend={@touch = none}
    on.touchcancel={@touch = none}
    on.keydown={@touch = none}
    ...
  />
}

// A slider for a length, which reads in both centimeters and inches.
pub view LengthSlider(
  label: Str,
  millimeters: Int,
  low: Int,
  high: Int,
  on.slide: Int,
  hint: Str = "",
  name: Str? = none,
) {
  <label class="slider">
    <span class="line">
      <b>{label}</b>
      <span class="reading">"{centimeters(millimeters)} " <i>{inches(millimeters)}</i></span>
    </span>
    <Slider
      aria-label={name else label}
      aria-valuetext={centimeters(millimeters)}
      min={low}
      max={high}
      amount={millimeters}
      on.slide={on.slide(value)}
    />
    if not hint.is_empty() { <small>{hint}</small> }
  </label>
}
