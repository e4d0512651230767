// A dialog goes at a double click's first click, so the second lands on whatever was behind it.
import browser

const pause_ms = 500.0

var dialog_clicked_at: F64? = none

// Whether the latest press came too soon after a click or a tap on a dialog or its backdrop.
pub var is_stray = false

// These two go by when an event happened, since a page that's building a town hears of it late.
pub fn press(pointer: PointerEvent) {
  @is_stray = @dialog_clicked_at is some(time) and pointer.time_stamp - time < pause_ms
}

pub fn lift(pointer: PointerEvent) {
  if browser.event_of(pointer.handle) is some(event) and is_within(event, "dialog") {
    @dialog_clicked_at = pointer.time_stamp
  }
}

// Stops a stray click before any control in the helper's panel, the result or the list hears it. A
// key that presses a button sends a click too, but with a count of 0.
pub fn stop_clicks(page: HTMLElement) {
  page.on_click(click => {
    if @is_stray and click.detail > 0 and is_within(click, ".helper, .facilities") {
      click.prevent_default()
      click.stop_propagation()
    }
  }, capture: true)
}

fn is_within(event: Event, selector: Str) -> Bool {
  event.target?.as<Element>()?.closest(selector) is not none
}
