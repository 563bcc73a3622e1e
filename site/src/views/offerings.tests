// Going on with a myth whose needs are met.
import test_tabs { BrowserTab, css, open_tab, wait }
import ../art/animals
import ../playing {
  copied_by, go_on, hoard, offered, open_myth, open_page, save_elsewhere, saved_code, stir,
}
import ../samples { needs_met, sky_fish }

with test_tabs

fn offer(tab: BrowserTab, name: Str) {
  tab.click(name)
  wait(1500ms)
}

fn news(tab: BrowserTab) -> Text { tab.texts(css(".news"))[0] }

test "the first question shows the jealous thing, and the six things that haven't served" {
  tab = open_myth(needs_met)
  expect tab.is_visible("Copy a link") and not tab.is_visible("What troubled their cooking")
  stir(tab)
  expect tab.is_visible("What troubled their cooking") and not tab.is_visible("Copy a link")
  expect tab.texts(css(".jealous .coined")) == ["the frog tigers"]
  expect tab.texts(css(".jealous small"))
    == ["fierce, singing, shaggy, nocturnal, walking, sharp, wandering, living"]
  expect tab.attribute(css(".jealous path:first-child"), "d") == animals.wolves()[0].path
  expect tab.texts(css(".tile")) == ["fish", "sun", "tigers", "lightning", "rain", "bells"]
  expect not ["peace", "truce", "feud"].any(word => tab.screen().contains(word))
  expect saved_code(tab) == needs_met
}

test "three offerings make a longer story and a longer link" {
  set_time_limit(2m)
  tab = open_myth(needs_met)
  (first_part, kept) = (copied_by(tab, "Copy the story"), hoard(tab))
  stir(tab)
  offer(tab, "tigers")
  expect news(tab).contains("walking, sharp and living, and so there was a peace.")
  expect not tab.is_visible("Copy a link")

  go_on(tab)
  expect tab.texts(css(".jealous .coined")) == ["the bee fish"]
  expect tab.texts(css(".tile")) == ["fish", "sun", "lightning", "rain", "bells"]
  offer(tab, "lightning")
  expect news(tab).contains("Both were high and swift, and so there was a truce.")
  expect not tab.is_visible("Copy a link") and not tab.is_visible("How they live with the sea")

  go_on(tab)
  expect tab.texts(css(".jealous .coined")) == ["the moth mushrooms"]
  expect tab.texts(css(".tile")) == ["fish", "sun", "rain", "bells"]
  offer(tab, "fish")
  expect news(tab).contains("Both were living, but that was all, and so there was a feud.")
  expect tab.is_visible("How they live with the sea") and hoard(tab) == kept
  expect tab.count(css(".onward, .stir")) == 0
  expect copied_by(tab, "Copy a link").ends_with("?myth={needs_met}6hb")

  story = copied_by(tab, "Copy the story")
  expect story.starts_with("{first_part}\nWhat troubled their cooking\n")
  friend = open_tab("/?myth={needs_met}6hb", browser: "friend")
  expect copied_by(friend, "Copy the story") == story
}

test "a thing's old name and its new one are each explained by what there was then" {
  tab = open_myth("{needs_met}6")
  tab.tap(css(".verse:last-child .coined", text: "singing rope gods"))
  wait(500ms)
  expect tab.texts(css("dialog .riddle b")) == ["gods", "rope"]
  tab.click("Close")
  tab.tap(css(".verse:last-child .passage:last-child .coined"))
  wait(500ms)
  expect tab.texts(css("dialog .riddle b")) == ["tigers", "frogs"]
}

test "a reload between offerings shows the last one, and goes on to the next" {
  tab = open_myth("{needs_met}6")
  expect news(tab).starts_with("They offered the tigers to the frog tigers.")
  expect news(tab).contains("a peace") and tab.count(css(".keepsakes, .stir")) == 0
  go_on(tab)
  expect tab.texts(css(".jealous .coined")) == ["the bee fish"]
}

test "a reload before the first offering brings back the keepsakes" {
  tab = open_myth(needs_met)
  stir(tab)
  tab.reload()
  expect tab.is_visible("Copy a link") and tab.is_enabled("Something stirs below")
}

test "when one tab makes an offering, another that was asking follows it" {
  first = open_myth("{needs_met}6")
  second = open_page()
  for tab in [first, second] { go_on(tab) }
  offer(first, "rain")
  expect news(second).starts_with("They offered the rain to the bee fish.")
  expect second.count(css(".tile")) == 0
  go_on(second)
  expect second.texts(css(".jealous .coined")) == ["the moth mushrooms"]
}

test "a tab that hasn't heard of an offering can't make another in its place" {
  tab = open_myth("{needs_met}6")
  go_on(tab)
  save_elsewhere(tab, "{needs_met}6g", is_heard: false)
  offer(tab, "lightning")
  expect saved_code(tab) == "{needs_met}6g"
  expect news(tab).starts_with("They offered the rain to the bee fish.")
}

test "your own question doesn't follow you into a friend's myth" {
  tab = open_myth(needs_met)
  tab.visit("/?myth={sky_fish}")
  tab.click("Churn your own")
  stir(tab)
  tab.back()
  expect tab.count(css(".tile, .stir")) == 0 and not tab.is_visible("What troubled their cooking")
  expect tab.is_visible("Copy a link") and saved_code(tab) == needs_met
}

test "the jealous thing's features stay in their card, whatever the screen's width" {
  set_time_limit(2m)
  tab = open_myth(needs_met)
  stir(tab)
  for width in [320, 740, 1000, 1280] {
    tab.resize(width, 800)
    expect not tab.overflows_horizontally(css("html"))
    expect not tab.overflows_horizontally(css(".jealous"))
  }
}

test "nothing that a person does at random among the grudges breaks the page" {
  set_time_limit(2m)
  open_myth("{needs_met}6").run_random_steps(30)
}
