// Recognizes the second half of a double click or tap, for all the views. There are two cases, and
// their limits differ.
// - After a button or a dialog's backdrop, it's a press within 500 ms, and within 10 px for a mouse
//   or 40 px for a finger. `watch` drops it, and Freeze asks `is_repeat_on_button`.
// - On the image, a second press is how he tags, so less is ruled out. There it's a tap within
//   350 ms and 24 px, which are the limits of `gestures.Taps`. The screen asks an `OnImage`.
// A browser counts a mouse's clicks in a row, so Freeze and the image go by that count for a mouse.
// It can't be relied on to count taps.
import browser
import extra/gestures

const longest_pause = 500ms

// How many pixels the two halves can be apart.
const mouse_drift = 10.0
const finger_drift = 40.0

// Where in the window a button or a backdrop was clicked, for as long as a second half may follow.
var first_half: (F64, F64)? = none

// A second click or tap is on a button or a backdrop again. A stray is a second half on all else.
type Press = ordinary | second_click | second_tap | stray
var latest = Press.ordinary

// Stet drops a second half's click if it lands on another button or a backdrop. This drops the
// whole of a stray, since the belly and the sliders act as soon as they're pressed, and may just
// have come up under the pointer. The listeners capture, so they hear each event before the views.
pub fn watch(page: HTMLElement) {
  page.on_pointerdown(event => press(event), capture: true)
  page.on_click(event => click(event), capture: true)

  // A slider follows these two, and not the pointer's own events. The first also moves the focus.
  page.on_mousedown(event => if @latest != :ordinary { event.prevent_default() }, capture: true)
  page.on_touchstart(event => drop_if_stray(event), capture: true, passive: false)
}

// For a click on a button that stays where it is, and would undo its first press.
pub fn is_repeat_on_button(event: PointerEvent) -> Bool {
  event.click_count > 1 or (event.click_count == 1 and @latest == :second_tap)
}

// The presses on one ewe's image.
pub type OnImage { taps: gestures.Taps, is_second_tap: Bool }

pub fn OnImage.new() -> OnImage { OnImage { taps: gestures.Taps.new(), is_second_tap: false } }

// Call this at `on.pointerup`, which comes just before the click.
pub fn OnImage.lift(edit self, event: PointerEvent) {
  @is_second_tap = (event.touch or event.pen) and @taps.is_double(event)
}

pub fn OnImage.is_repeat(self, event: PointerEvent) -> Bool {
  event.click_count > 1 or @is_second_tap
}

fn press(event: browser.PointerEvent) {
  @latest = classify(event)
  drop_if_stray(event)
}

fn classify(event: browser.PointerEvent) -> Press {
  (x, y) = @first_half else return :ordinary
  is_mouse = event.pointer_type == "mouse"
  drift = if is_mouse { mouse_drift } else { finger_drift }
  if (event.client_x - x).hypot(event.client_y - y) > drift { return :ordinary }
  if not is_on_button_or_backdrop(event) { return :stray }
  if is_mouse { :second_click } else { :second_tap }
}

fn click(event: MouseEvent) {
  // A click that a key makes has a count of 0.
  if event.detail == 0 { return }
  drop_if_stray(event)
  if is_on_button_or_backdrop(event) { expect_second_half(event.client_x, event.client_y) }
}

action expect_second_half(x: F64, y: F64) {
  restart if running

  @first_half = (x, y)

  // A new ewe can be slow to draw, which mustn't use up the pause.
  _ = await Window.next_frame()
  await sleep(longest_pause)
  @first_half = none
}

fn is_on_button_or_backdrop(event: Event) -> Bool {
  event.target_element?.matches("button, button *, dialog") else false
}

fn drop_if_stray(event: Event) {
  if @latest != :stray { return }
  event.prevent_default()
  event.stop_propagation()
}
