// The second half of a double click or tap that began on a button or a dialog's backdrop. Stet
// drops its click if it lands on another of those. This drops the whole press on all else, since
// the belly and the sliders act as soon as they're pressed, and may just have come up under the
// pointer.
import browser

const longest_pause = 500ms

// How many pixels the two halves can be apart.
const mouse_drift = 10.0
const finger_drift = 40.0

// Where in the window a button or a backdrop was clicked, for as long as a second half may follow.
var first_half: (F64, F64)? = none

// These are about the latest press.
var is_mouse = false
var is_second_half = false
var is_stray = false

// These listeners capture, so they hear each event before anything inside `page` does.
pub fn watch(page: HTMLElement) {
  page.on_pointerdown(event => press(event), capture: true)
  page.on_click(event => click(event), capture: true)

  // A slider follows these two, and not the pointer's own events. The first also moves the focus.
  page.on_mousedown(event => if @is_second_half { event.prevent_default() }, capture: true)
  page.on_touchstart(event => drop_if_stray(event), capture: true, passive: false)
}

// For a button that stays where it is, and would undo its first press. A browser counts a mouse's
// clicks in a row, but can't be relied on to count taps.
pub fn is_repeat(click_count: Int) -> Bool {
  click_count > 1 or (click_count == 1 and @is_second_half and not @is_mouse)
}

fn press(event: browser.PointerEvent) {
  @is_mouse = event.pointer_type == "mouse"
  drift = if @is_mouse { mouse_drift } else { finger_drift }
  @is_second_half =
    @first_half is some((x, y)) and (event.client_x - x).hypot(event.client_y - y) <= drift

  @is_stray = @is_second_half and not is_on_button_or_backdrop(event)
  drop_if_stray(event)
}

fn click(event: MouseEvent) {
  // A click that a key makes has a count of 0.
  if event.detail == 0 { return }
  drop_if_stray(event)
  if is_on_button_or_backdrop(event) { expect_second_half(event.client_x, event.client_y) }
}

action expect_second_half(x: F64, y: F64) {
  restart if running

  @first_half = (x, y)

  // A new ewe can be slow to draw, which mustn't use up the pause.
  _ = await Window.next_frame()
  await sleep(longest_pause)
  @first_half = none
}

fn is_on_button_or_backdrop(event: Event) -> Bool {
  event.target_element?.matches("button, button *, dialog") else false
}

fn drop_if_stray(event: Event) {
  if not @is_stray { return }
  event.prevent_default()
  event.stop_propagation()
}
