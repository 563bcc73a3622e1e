// Helpers for the page tests.
import test_tabs { BrowserTab, css, open_blank_tab, open_tab, wait }

// Opens the page on whatever this browser has saved, at a frame rate that's cheap to wait through.
pub fn open_page() -> BrowserTab {
  tab = open_tab("/")
  tab.set_frame_rate(2)
  tab
}

// Opens the page with a myth already saved.
//
// Sea 2 offers pearls, fish and drums, and then bells, fire and wolves.
pub fn open_myth(code: Str) -> BrowserTab {
  tab = open_tab("/")
  reload_with(tab, code)
  tab
}

// The same, on a touch screen of 390 by 664.
pub fn open_on_phone(code: Str) -> BrowserTab {
  tab = open_blank_tab()
  tab.add_touch_screen()
  tab.resize(390, 664)
  tab.visit("/")
  reload_with(tab, code)
  tab
}

// The same, with the myth where an older version of the page saved it.
pub fn open_older_myth(code: Str) -> BrowserTab {
  tab = open_blank_tab()
  tab.store(:local, "myth", "\"{code}\"")
  tab.visit("/")
  tab.set_frame_rate(2)
  tab
}

fn reload_with(tab: BrowserTab, code: Str) {
  save_elsewhere(tab, code)
  tab.reload()
  tab.set_frame_rate(2)
}

// Saves a code as another tab would. A tab that's frozen, or just a moment behind, doesn't hear.
pub fn save_elsewhere(tab: BrowserTab, code: Str, is_heard: Bool = true) {
  tab.store(:unsent, "myth", "\"{code}\"", is_heard: is_heard)
}

pub fn saved_code(tab: BrowserTab) -> Text {
  (tab.stored(:unsent, "myth") else "").replace("\"", "")
}

// A point of the window, in CSS pixels.
pub data Spot { x: F64, y: F64 }

pub fn middle_of(tab: BrowserTab, target: Str, right: F64 = 0.0) -> Spot {
  box = tab.bounding_box(target)
  Spot { x: box.x + box.width / 2.0 + right, y: box.y + box.height / 2.0 }
}

// Taps whatever is there now, even if the page has scrolled.
pub fn tap_at(tab: BrowserTab, spot: Spot) {
  page = tab.bounding_box(css("html"))
  tab.finger_down(css("html"), spot.x - page.x, spot.y - page.y)
  tab.finger_up()
}

pub fn click_at(tab: BrowserTab, spot: Spot) {
  tab.point_at(css("html"), spot.x, spot.y)
  click_here(tab)
}

// Clicks wherever the pointer is.
pub fn click_here(tab: BrowserTab) {
  tab.pointer_down()
  tab.pointer_up()
}

// Brings on the next choice, and waits until it can be made.
pub fn go_on(tab: BrowserTab) {
  tab.click(css(".onward button"))
  wait(2200ms)
}

// The same, for the first of the grudges.
pub fn stir(tab: BrowserTab) {
  tab.click("Something stirs below")
  wait(500ms)
}

// Goes on to the next choice, and takes the option at this place, counting from 1.
pub fn take_turn(tab: BrowserTab, place: Int) {
  go_on(tab)
  tab.click(css(".choice button:nth-child({place})"))
  wait(1500ms)
}

pub fn offered(tab: BrowserTab) -> List<Text> { tab.texts(css(".offer .coined")) }

pub fn hoard(tab: BrowserTab) -> List<Text> { tab.texts(css(".hoard span")) }

pub fn tells(tab: BrowserTab, words: Str) -> Bool { tab.has_text(css(".verse"), words) }

pub fn tells_of(tab: BrowserTab, left: Str, right: Str) -> Bool {
  tells(tab, "One was {left}, who") and tells(tab, "The other was {right}, who")
}

pub fn copied_by(tab: BrowserTab, button: Str) -> Text {
  tab.click(button)
  tab.copied() else panic("nothing was copied")
}

// Where a point of the picture is on the canvas, which shows all 1200 by 800 of it.
pub fn on_canvas(tab: BrowserTab, x: F64, y: F64) -> (F64, F64) {
  box = tab.bounding_box(css("canvas"))
  scale = min(box.width / 1200.0, box.height / 800.0)
  ((box.width - 1200.0 * scale) / 2.0 + x * scale, (box.height - 800.0 * scale) * 0.75 + y * scale)
}

pub fn point_in_picture(tab: BrowserTab, x: F64, y: F64) {
  (across, down) = on_canvas(tab, x, y)
  tab.point_at(css("canvas"), across, down)
}

pub fn click_in_picture(tab: BrowserTab, x: F64, y: F64) {
  point_in_picture(tab, x, y)
  click_here(tab)
}

// The color at a point of the picture, such as "#f4bf45".
pub fn color_at(tab: BrowserTab, x: F64, y: F64) -> Text {
  (across, down) = on_canvas(tab, x, y)
  color = tab.color_at(css("canvas"), across, down)
  "#{color.r.hex(2)}{color.g.hex(2)}{color.b.hex(2)}"
}
