import test_tabs { BrowserTab, css, open_tab, wait }
import ../playing { go_on, offered, open_myth, stir, take_turn }
import ../samples { needs_met }

with test_tabs

test "a made-up name explains itself in the words that there were when it was said" {
  tab = open_myth("2-b")
  tab.hover(css(".verse .coined", text: "a drift of sky foam"))
  wait(500ms)
  expect tab.texts(css(".riddle small"))
    == ["Like the sky: high, weightless, blue.", "Like the foam: weightless, countless."]
}

test "a made-up name can be tapped" {
  tab = open_myth("2-")
  tab.tap(css(".verse .coined"))
  wait(500ms)
  expect tab.texts(css("dialog .riddle .coined")) == ["a drift of sky foam"]
  tab.click("Close")
  expect tab.count(css("dialog .riddle")) == 0
}

test "the glossary lists what exists, and finds new names for what sank" {
  tab = open_myth("2-")
  tab.click("Words")
  first_words: List<Text> = ["sea", "sky", "foam", "curd", "churn", "rope", "gods"]
  expect tab.texts(css(".known li")) == first_words and tab.is_visible("Nothing has sunk yet.")

  take_turn(tab, 2)
  expect tab.texts(css(".known li")) == first_words + ["fish"]
  expect tab.texts(css(".lost .coined")) == ["rope churns", "hard fish foam"]

  // Bells are hollow and loud, as drums are.
  take_turn(tab, 1)
  expect tab.texts(css(".lost .coined"))[2] == "churn bells"
  expect not tab.is_visible("Nothing has sunk yet.")
}

test "the glossary doesn't give the fish the name that the birds sank under" {
  tab = open_tab("/?myth=8-ohejwmug0s53ohejwm")
  expect tab.has_text(css(".verse"), "The rain whales and the peach flowers are down there still.")
  tab.click("Words")
  expect tab.texts(css(".lost .coined")).filter(name => name.ends_with("rain whales"))
    == ["shining rain whales"]
}

test "a sunk thing's later name doesn't sink with it, and may rise on another card" {
  tab = open_myth("161-v")
  tab.click("Words")
  expect tab.texts(css(".lost .coined")) == ["sea mushrooms", "sky god"]
  later = open_myth("161-v4")
  go_on(later)
  expect offered(later) == ["the singing mushroom foam", "the sea mushroom", "the sea foam"]
}

fn marked(tab: BrowserTab) -> List<Text> { tab.texts(css(".lost li:has(.mark) .coined")) }

test "the glossary marks a jealous thing once its verse is told" {
  tab = open_myth(needs_met)
  tab.click("Words")
  expect marked(tab).is_empty()
  stir(tab)
  expect marked(tab) == ["frog tigers"]
  expect tab.texts(css(".mark")) == ["A grudge against their cooking."]
  tab.click("fish")
  expect marked(tab) == ["frog tigers"] and tab.texts(css(".mark b")) == ["feud"]
}

test "the glossary says what came of each grudge, and still has what was offered" {
  tab = open_tab("/?myth={needs_met}6hb")
  tab.click("Words")
  expect marked(tab) == ["bee fish", "moth mushrooms", "frog tigers"]
  expect tab.texts(css(".mark")) == [
    "A grudge against their courting. Offering the lightning made a truce.",
    "A grudge against their travel. Offering the fish made a feud.",
    "A grudge against their cooking. Offering the tigers made a peace.",
  ]
  expect tab.count(css(".known li")) == 19 and tab.count(css(".lost li")) == 24
}

test "someone who turns to the book after a choice isn't pulled back" {
  tab = open_myth("2-")
  go_on(tab)
  tab.click("Keep the sea gods")
  tab.click("Words")
  wait(2s)
  expect tab.is_focused("Words")
}
