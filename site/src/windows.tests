// The layout, in windows of many sizes. Above all, he can watch the image while he drags the probe.
import test_tabs { BrowserTab, css, open_tab, wait }
import ./student {
  empty_hill_flock, guess, open_flock, open_kirsty, open_touch_screen, says, scroll_to, slide_to,
  tap_image,
}

with test_tabs

// How far down the page something is.
fn on_page(tab: BrowserTab, selector: Str) -> F64 {
  tab.bounding_box(css(selector)).y - tab.bounding_box(css(".shed")).y
}

fn is_in_view(tab: BrowserTab, selector: Str, width: Int, height: Int) -> Bool {
  box = tab.bounding_box(css(selector))
  0.0 <= box.x <= F64(width) - box.width and 0.0 <= box.y <= F64(height) - box.height
}

test "one scroll position shows the whole image, and the probe at both ends of its reach" {
  set_time_limit(5m)
  tab = if each(false, true) { open_flock(:hill, empty_hill_flock) } else { open_kirsty() }
  for (width, height) in [
    (667, 375), (640, 360), (568, 320), (683, 650), (375, 553), (390, 750), (844, 340),
  ] {
    tab.resize(width, height)
    slide_to(tab, 105.0, 210.0)
    top = min(on_page(tab, ".screen"), on_page(tab, ".belly .handle")) - 1.0
    for (x, y) in [(105.0, 210.0), (-105.0, 0.0)] {
      slide_to(tab, x, y)
      scroll_to(tab, top)
      expect is_in_view(tab, ".screen", width, height)
        and is_in_view(tab, ".belly .handle", width, height)
    }

    expect tab.bounding_box(css(".screen")).width >= 300.0
      and not tab.overflows_horizontally(css("html"))
  }
}

// The height of all that he has to see: the image, and the probe wherever it goes. The
// belly's drawing is 380 mm wide and starts 390 along, and the probe's halo is 30 in radius.
fn height_needed(tab: BrowserTab) -> F64 {
  (image, belly) = (tab.bounding_box(css(".screen")), tab.bounding_box(css(".belly")))
  scale = belly.width / 380.0
  (far, near) = (belly.y + (390.0 - 210.0 - 30.0) * scale, belly.y + (390.0 + 30.0) * scale)
  max(image.y + image.height, near) - min(image.y, far)
}

// A layout is tightest just beside a size at which it changes, so those are here too.
const widths =
  List.filled_by(30, i => 360 + 40 * i) + [375, 559, 700, 701, 750, 1001, 1015, 1201, 2560]

const heights = [320, 375, 450, 550, 620, 621, 700, 800, 801, 1000]

// A test's window has no scroll bar. One would take the room at the page's sides, so the workspace
// mustn't spill into that.
test "every window from 560 by 320, or 360 by 550, has room for the image and the probe's reach" {
  set_time_limit(5m)
  tab = open_kirsty()
  if each(false, true) { guess(tab, "Twins") }
  var cramped = List<(Int, Int)>()
  for width in widths {
    for height in heights {
      if width < 560 and height < 550 { continue }
      tab.resize(width, height)
      if height_needed(tab) > F64(height - 4)
          or tab.bounding_box(css(".screen")).width < 300.0
          or tab.overflows_horizontally(css("html, .workspace")) {
        cramped.push((width, height))
      }
    }
  }

  expect (cramped.size, cramped) == (0, [])
}

test "the model's caption fits wherever a short window makes the model narrow" {
  tab = open_flock(:hill, empty_hill_flock)
  guess(tab, "Twins")
  for (width, height) in [(560, 320), (600, 320), (700, 320), (500, 550), (559, 650)] {
    tab.resize(width, height)
    expect not tab.overflows_horizontally(css(".model figcaption"))
  }
}

test "on a phone, nothing spills over, and a finger can slide and tag" {
  tab = open_touch_screen(360, 740)
  expect not tab.overflows_horizontally(css("html"))
  (screen, belly) = (tab.bounding_box(css(".screen")), tab.bounding_box(css(".belly")))
  expect belly.y + belly.height - screen.y < 640.0

  // A second finger that brushes the belly doesn't take the probe away from the first.
  tab.finger_down(css(".belly"), 0.0, 0.0)
  tab.finger_down(css(".belly"), 90.0, -200.0, finger: 2)
  tab.finger_up(finger: 2)
  tab.finger_move(css(".belly"), -8.0, -68.0)
  tab.finger_up()
  wait(1s)
  for _ in 0..2 {
    tap_image(tab, 320.0, 233.0)
    wait(600ms)
  }

  guess(tab, "Single")
  expect tab.is_visible("Tag 1 found it.") and not tab.overflows_horizontally(css("html"))
}

test "at 1366 by 800, the screen, its controls and Start here's message fit without scrolling" {
  set_time_limit(2m)
  tab = if each(false, true) { open_flock(:hill, empty_hill_flock) } else { open_tab("/") }
  tab.resize(1366, 800)
  if each(false, true) { guess(tab, "Twins") }
  tab.click("Start here")
  (page, scanner) = (tab.bounding_box(css(".shed")), tab.bounding_box(css(".scanner")))
  expect tab.is_visible("Each ewe will start here.")
    and page.y == 0.0
    and scanner.y + scanner.height <= 800.0
}

test "a finger can press Start here at any width, and its message moves nothing and doesn't spill over" {
  set_time_limit(3m)
  tab = open_touch_screen(each(320, 701, 1001), 1600)
  if each(false, true) { guess(tab, "Twins") }
  wait(600ms)

  // The button shrinks while it's pressed, so this measures the row that it begins.
  parts = css(".scanner, .freeze, .start, .belly")
  before = tab.bounding_boxes(parts)
  tab.tap("Start here")
  expect tab.is_visible("Each ewe will start here.") and tab.bounding_boxes(parts) == before
  expect not tab.overflows_horizontally(css(".scanner"))
}

// Where the scanner is, in windows on both sides of each width at which the layout changes.
fn scanner_tops(tab: BrowserTab) -> List<(Int, F64)> {
  var tops = List<(Int, F64)>()
  for width in [320, 360, 390, 559, 560, 700, 701, 844, 1000, 1001, 1200, 1201, 1366, 1600] {
    tab.resize(width, 750)
    tops.push((width, tab.bounding_box(css(".scanner")).y - tab.bounding_box(css(".coach")).y))
  }

  tops
}

test "Morag's longest speeches don't move the scanner under the pointer" {
  set_time_limit(2m)
  (tab, depth) = if each(false, true) {
    (open_flock(:hill, empty_hill_flock), "200")
  } else {
    (open_kirsty(), "160")
  }

  tab.click("Freeze")
  before = scanner_tops(tab)
  tab.type("Depth", depth)
  wait(200ms)
  expect says(tab, "they're one lamb") and scanner_tops(tab) == before
}
