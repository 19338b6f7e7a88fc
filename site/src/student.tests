// What a student does with the page and reads from it, for the page tests to share.
import test_tabs { BrowserTab, TestColor, css, open_blank_tab, open_tab, wait }
import ./pictures/scanner { scan }
import ./pictures/sector
import ./rules/anatomy { Anatomy }
import ./rules/ewe { Ewe }
import ./rules/flock { members }
import ./rules/kind { Kind }
import ./rules/probe { Probe }

// Opening the page

// Opens the page, and passes Peigi on. Kirsty is empty, and nothing of hers is colored in.
pub fn open_kirsty(start: Probe? = none) -> BrowserTab {
  tab = open_tab("/")
  if start is some(probe) { start_at(tab, probe) }
  pass_on(tab)
  tab
}

pub fn open_touch_screen(width: Int, height: Int) -> BrowserTab {
  tab = open_blank_tab()
  tab.add_touch_screen()
  tab.resize(width, height)
  tab.visit("/")
  tab
}

// Opens the page with a saved lesson, in which `called` ewes of this flock have been called.
pub fn open_flock(kind: Kind, flock: u32, called: Size = 0) -> BrowserTab {
  outcomes = saved_outcomes(List.filled(called, 0))
  tab = open_blank_tab()
  tab.store(:local, "lesson", "\{\"flock\":{flock},\"kind\":\"{kind.name}\",{outcomes}}")
  tab.visit("/")
  tab
}

// The part of a saved lesson that has a call of twins for each of these marks.
pub fn saved_outcomes(earned: [Int]) -> Text {
  calls = earned.map(score => "\{\"call\":\"twins\",\"score\":{score}}")
  "\"outcomes\":[{calls.join(",")}]"
}

// This hill flock's first ewe is empty, and has one pocket, 40 mm across, at (-45, 45).
pub const empty_hill_flock: u32 = 133113

// This one's has twins. Lamb A is right under her pocket, and lamb B is far under the wool.
pub const twin_hill_flock: u32 = 94700

// The ewe that the page should have at this position in a flock.
pub fn ewe_of(kind: Kind, flock: u32, position: Size) -> Ewe {
  Ewe(members(flock, kind)[position].plan)
}

// Moving the probe

// Puts the pointer over a place on the belly, given in millimetres.
pub fn point_at_belly(tab: BrowserTab, x: F64, y: F64) { tab.point_at(css(".belly"), x, -y) }

pub fn press_mouse(tab: BrowserTab) {
  tab.pointer_down()
  tab.pointer_up()
}

// Drags the probe to a place, and gives it time to arrive.
pub fn slide_to(tab: BrowserTab, x: F64, y: F64) {
  point_at_belly(tab, x, y)
  press_mouse(tab)
  wait(1s)
}

pub fn tilt_to(tab: BrowserTab, degrees: Int) {
  tab.type("Tilt", "{degrees}")
  wait(1s)
}

pub fn go_to(tab: BrowserTab, probe: Probe) {
  tab.type("Depth", "{probe.depth}")
  tab.type("Turn", "{probe.turn}")
  tilt_to(tab, probe.tilt)
  slide_to(tab, F64(probe.x), F64(probe.y))
}

pub fn start_at(tab: BrowserTab, probe: Probe) {
  go_to(tab, probe)
  tab.click("Start here")
}

pub fn sweep_the_region(tab: BrowserTab) {
  tab.type("Depth", "160")
  for (x, y) in [(-45.0, 0.0), (-45.0, 205.0), (45.0, 205.0), (45.0, 0.0)] { slide_to(tab, x, y) }
}

// Goes up each side of a hill ewe at 20 cm, and tilts forward at the edge of the wool.
pub fn sweep_under_the_wool(tab: BrowserTab) {
  tab.type("Depth", "200")
  wait(200ms)
  for y in [0.0, 90.0] { slide_to(tab, -45.0, y) }
  tilt_to(tab, 70)
  slide_to(tab, 45.0, 90.0)
  tilt_to(tab, 0)
  slide_to(tab, 45.0, 0.0)
}

// Tagging, calling and scrolling

pub fn click_image(tab: BrowserTab, x: F64, y: F64) {
  tab.point_at(css(".screen svg"), x, y)
  press_mouse(tab)
}

pub fn tap_image(tab: BrowserTab, x: F64, y: F64) {
  tab.finger_down(css(".screen svg"), x, y)
  tab.finger_up()
}

// Freezes the image, and tags what's straight below the probe at this many millimetres.
pub fn tag_below(tab: BrowserTab, range: F64) {
  depth = tab.value("Depth").to_float() else panic("the depth isn't a number")
  if tab.is_visible("LIVE") { tab.click("Freeze") }

  // The very middle is the line between two beams, so this keeps to the one on its right.
  click_image(tab, 321.0, 12.0 + 396.0 * range / depth)
}

// The first ewe's lambs lie across her, just left of the midline.
pub fn tag_lamb_a(tab: BrowserTab, x: F64 = -8.0) {
  slide_to(tab, x, 68.0)
  tag_below(tab, 67.0)
}

pub fn tag_lamb_b(tab: BrowserTab) {
  slide_to(tab, -8.0, 158.0)
  tag_below(tab, 82.0)
}

// Makes a call without the evidence for it, so the vet asks first.
pub fn guess(tab: BrowserTab, call: Str) {
  tab.click(call)
  tab.click("Call it")
}

// Guesses at each of these ewes, and goes on to what comes next.
pub fn pass_on(tab: BrowserTab, ewes: Int = 1, call: Str = "Twins") {
  for _ in 0..ewes {
    guess(tab, call)
    tab.click(css(".report .primary"))
  }
}

// Puts the top of the window this far down the page. Pointing at a thing may scroll by itself, so
// that's done before measuring.
pub fn scroll_to(tab: BrowserTab, top: F64) {
  page = css(".shed")
  tab.hover(page)
  tab.scroll_by(page, 0.0, top + tab.bounding_box(page).y)
  expect tab.bounding_box(page).y.is_near(-top, 1.0)
}

// Reading the page

pub fn patient(tab: BrowserTab) -> Text { tab.texts(css(".patient")).join("") }

pub fn probe_place(tab: BrowserTab) -> Text {
  tab.attribute(css(".belly .handle"), "transform") else panic("the probe isn't drawn")
}

// The depth, the tilt and the turn, as their sliders give them.
pub fn readings(tab: BrowserTab) -> List<Text> { tab.texts(css(".sliders b")) }

pub fn percent_swept(tab: BrowserTab) -> Text { tab.texts(css(".coverage b")).join("") }

pub fn says(tab: BrowserTab, words: Str) -> Bool { tab.has_text(css(".coach blockquote"), words) }

pub fn findings(tab: BrowserTab) -> List<Text> { tab.texts(css(".findings small")) }

pub fn marks_shown(tab: BrowserTab) -> List<Text> { tab.texts(css(".marks dd")) }

// The marks at the top of the page, with a dash for each ewe who is still to be called.
pub fn scores(tab: BrowserTab) -> Text { tab.texts(css("header li b")).join(" ") }

// Calls her empty, and counts what the debrief's model leaves unswept.
pub fn cells_swept_at_call(tab: BrowserTab) -> Int {
  guess(tab, "Empty")
  1344 - numbers_in(tab, css(".missed"), "d").size / 2
}

pub fn number_in(tab: BrowserTab, selector: Str, attribute: Str) -> F64 {
  tab.attribute(css(selector), attribute)?.to_float() else panic("that attribute isn't a number")
}

// All the numbers in an attribute such as a transform or a path.
pub fn numbers_in(tab: BrowserTab, target: Str, attribute: Str) -> List<F64> {
  var text = tab.attribute(target, attribute) else panic("there's no such attribute")
  for mark in ["(", ")", ",", "M", "h0"] { text = text.replace(mark, " ") }
  text.split(' ').list().filter_map(word => word.to_float())
}

// The color of one of the 640 by 420 pixels of the image that's inside `parent`.
pub fn image_color(tab: BrowserTab, parent: Str, x: F64, y: F64) -> TestColor {
  canvas = css("{parent} canvas")
  scale = tab.bounding_box(canvas).width / 640.0
  tab.color_at(canvas, x * scale, y * scale)
}

pub fn is_colored(tab: BrowserTab, parent: Str, x: F64, y: F64) -> Bool {
  color = image_color(tab, parent, x, y)
  (color.r - color.b).abs() > 20
}

// Whether an image is this probe's slice of this anatomy. The grain differs from slice to slice, so
// a few pixels tell them apart.
pub fn shows_slice(
  tab: BrowserTab,
  parent: Str,
  anatomy: Anatomy,
  probe: Probe,
  is_colored: Bool = false,
) -> Bool {
  pixels = scan(anatomy, probe, false, is_colored).pixels
  [(320, 60), (250, 140), (390, 180), (320, 233), (150, 260), (470, 300), (300, 380)].all(
    ((x, y)) => {
      color = image_color(tab, parent, F64(x) + 0.5, F64(y) + 0.5)
      at = (y * sector.width + x) * 4
      [color.r, color.g, color.b] == pixels[at..at + 3].map(it => Int(it))
    }
  )
}
