// The page's sliders. A browser moves the knob as soon as a finger lands, before anyone knows
// whether that finger has come to scroll, so these hold its value back until that's clear.
import ./lengths { centimeters, inches }

// In pixels. A browser has decided whether to scroll by the time that a finger has gone
// `least_drag`.
const tap_wobble = 6.0
const least_drag = 16.0

// `across` and `upright` are the furthest that the finger has been from where it landed. `wanted`
// is where the browser has put the knob, and `was` is the value from before a drag first changed
// it.
type Touch {
  landing: PointerEvent,
  is_aimed: Bool,
  wanted: Int? = none,
  was: Int? = none,
  across: F64 = 0.0,
  upright: F64 = 0.0,
  is_canceled: Bool = false,
}

fn Touch.is_drag(self) -> Bool { not @is_canceled and @across > max(@upright, least_drag) }

fn Touch.is_tap(self) -> Bool { @is_aimed and @upright <= max(@across, tap_wobble) }

// Just after a click or a scroll, a finger may be the rest of a double tap, or have come down to
// stop the page. Stet drops such a click by itself, but a finger sets a slider without one.
var is_page_still = true

task hear_page_move {
  loop {
    // Only a touch screen coasts, and to hear scrolling moves a page test to Chromium.
    if Window.matches_media("(any-pointer: coarse)") {
      await Window.wait_for(["click", "scroll"])
    } else {
      await Window.wait_for(["click"])
    }

    let_page_settle()
  }
}

action let_page_settle() {
  restart if running

  @is_page_still = false
  await sleep(500ms)
  @is_page_still = true
}

pub view Slider(amount: Int, on.slide: Int, ...input) {
  var touch: Touch? = none

  fn land(event: PointerEvent) {
    @touch = if event.touch or event.pen {
      Touch { landing: event, is_aimed: @is_page_still }
    } else {
      none
    }
  }

  fn move(event: PointerEvent) {
    if edit @touch is some(touch) and touch.landing.id == event.id {
      touch.across = max(touch.across, (event.client_x - touch.landing.client_x).abs())
      touch.upright = max(touch.upright, (event.client_y - touch.landing.client_y).abs())
    }
  }

  fn slide(to: Int) {
    if edit @touch is some(touch) {
      touch.wanted = to
      if not touch.is_drag() { return }
      if touch.was is none { touch.was = amount }
    }

    on.slide(to)
  }

  fn settle(at: Int?) {
    if at is some(to) and to != amount { on.slide(to) }
  }

  fn lift() {
    ended = @touch.take() else return
    settle(if ended.is_drag() or ended.is_tap() { ended.wanted } else { ended.was })
  }

  // The browser has taken the finger over, and may go on moving the knob until it lifts.
  fn cancel() {
    if edit @touch is some(touch) { touch.is_canceled = true }
    if @touch is some(touch) { settle(touch.was) }
  }

  <input
    type="range"
    step="5"
    value={amount}
    on.pointerdown={land(event)}
    on.pointermove={move(event)}
    on.input={slide(value)}
    on.pointerup={lift()}
    on.pointercancel={cancel()}
    on.touchend={@touch = none}
    on.touchcancel={@touch = none}
    on.keydown={@touch = none}
    ...
  />
}

// A slider for a length, which reads in both centimeters and inches.
pub view LengthSlider(
  label: Str,
  millimeters: Int,
  low: Int,
  high: Int,
  on.slide: Int,
  hint: Str = "",
  name: Str? = none,
) {
  <label class="slider">
    <span class="line">
      <b>{label}</b>
      <span class="reading">"{centimeters(millimeters)} " <i>{inches(millimeters)}</i></span>
    </span>
    <Slider
      aria-label={name else label}
      aria-valuetext={centimeters(millimeters)}
      min={low}
      max={high}
      amount={millimeters}
      on.slide={on.slide(value)}
    />
    if not hint.is_empty() { <small>{hint}</small> }
  </label>
}
