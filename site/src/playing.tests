// Helpers for the page tests.
import test_tabs { BrowserTab, css, open_blank_tab, wait }

// Opens the page with a myth already saved.
//
// Sea 2 offers pearls, fish and drums, and then bells, fire and wolves.
pub fn open_myth(code: Str) -> BrowserTab {
  tab = open_blank_tab()
  tab.store(:local, "myth", "\"{code}\"")
  tab.visit("/")
  tab.set_frame_rate(2)
  tab
}

pub fn go_on(tab: BrowserTab) {
  tab.click(css(".onward button"))
  wait(1500ms)
}

// Goes on to the next choice, and takes the option at this place, counting from 1.
pub fn take_turn(tab: BrowserTab, place: Int) {
  go_on(tab)
  tab.click(css(".choice button:nth-child({place})"))
  wait(1500ms)
}

pub fn offered(tab: BrowserTab) -> List<Text> { tab.texts(css(".offer .coined")) }

pub fn hoard(tab: BrowserTab) -> List<Text> { tab.texts(css(".hoard span")) }
