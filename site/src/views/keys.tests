// Whatever a pointer can find out about the story, the keyboard can too.
import test_tabs { BrowserTab, css, role, wait }
import ../playing { open_myth }

with test_tabs

test "the keyboard can find out what the first made-up name stands for" {
  tab = open_myth("2-")
  tab.focus(role(:region, "The story"))
  tab.press("right")
  wait(500ms)
  expect tab.texts(css(".riddle small"))
    == ["Like the sky: high, weightless, blue.", "Like the foam: weightless, countless."]
}
