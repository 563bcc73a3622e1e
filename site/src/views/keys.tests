// Whatever a pointer can find out about the story, the keyboard can too.
import test_tabs { BrowserTab, css, role, wait }
import ../playing { open_myth }

with test_tabs

test "the keyboard can find out what the first made-up name stands for" {
  tab = open_myth("2-")
  tab.focus(role(:region, "The story"))
  tab.press("right")
  wait(500ms)
  expect tab.texts(css(".riddle small"))
    == ["Like the sky: high, weightless, blue.", "Like the foam: weightless, countless."]
}

fn explained(tab: BrowserTab) -> List<Text> { tab.texts(css("dialog .riddle .coined")) }

test "the keyboard can open the explanation of every made-up name on the page, in order" {
  set_time_limit(2m)
  tab = open_myth("2-by")
  names = tab.texts(css(".verse .coined"))

  // The line under the picture has no name of its own to reach.
  expect names.size > 10 and names.ends_with(tab.texts(css(".news .coined")))
  for _ in 0..3 { tab.press("tab") }
  expect tab.is_focused(role(:region, "The story"))
  for index, name in names {
    tab.press("right")
    tab.press(if index % 2 == 0 { "enter" } else { "space" })
    expect explained(tab) == [name]

    // The hover card takes a moment to go, and until then Escape is for that.
    wait(600ms)
    tab.press("escape")
    expect explained(tab).is_empty()
  }
}

test "Left begins at the newest name, and the browser keeps its own keys" {
  tab = open_myth("2-by")
  names = tab.texts(css(".verse .coined"))
  tab.focus(role(:region, "The story"))
  for key in ["left", "left", "shift+left", "ctrl+left", "home", "enter"] { tab.press(key) }
  expect explained(tab) == [names[names.size - 2]]
}
