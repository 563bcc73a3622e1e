// Playing a myth from its first screen to its last.
import test_tabs { css, open_tab, wait }
import ./art/animals
import ./playing { go_on, hoard, offered, open_myth }
import ./rules/things { Thing }
import ./samples { churned, sky_fish }
import ./story/giveaways { named_in }

with test_tabs

test "at first there is a white sea under a dark sky" {
  tab = open_tab("/")
  wait(100ms)
  box = tab.bounding_box(css("canvas"))
  sky = tab.color_at(css("canvas"), 4.0, 4.0)
  sea = tab.color_at(css("canvas"), box.width / 2.0, box.height - 4.0)
  expect sky.r < 60 and sky.b < 100
  expect min(sea.r, sea.b) > 160
}

test "churning brings up three things, and keeping one gives the story its name" {
  tab = open_myth("2-")
  expect tab.is_visible("Turn 1 of 12") and tab.is_visible("The Book of the Sky Foam")
  tab.click("Churn the sea")
  expect tab.is_disabled("Churn the sea") and offered(tab).is_empty()
  wait(1500ms)
  expect offered(tab) == ["the shining sea foam", "the sea gods", "the rope churns"]
  expect tab.texts(css(".offer small"))[1] == "gliding, wet, shining"
  expect tab.count(css(".kept")) == 0
  expect tab.attribute(css(".offer:nth-child(2) path:first-child"), "d") == animals.fish()[0].path

  wait(700ms)
  tab.click("Keep the sea gods")
  expect tab.is_visible("Turn 2 of 12") and tab.is_visible("The Book of the Sky Fish")
  expect hoard(tab) == ["fish"] and tab.texts(css(".verse .kept")) == ["fish"]
  expect tab.texts(css(".news"))[0].starts_with("The fish. They wriggled loose")
  expect tab.has_text(css(".verse"), "The shining sea foam and the rope churns slipped under")
}

test "through a whole myth, nothing but the title names what hasn't been kept" {
  set_time_limit(2m)
  tab = open_myth("7-")
  kept: List<Thing> = [
    :wind, :mushrooms, :rivers, :moths, :wolves, :grass, :rain, :peaches, :salt, :stars, :cattle,
    :birds,
  ]
  for step in 0..18 {
    go_on(tab)
    shown = tab.screen().replace("Before There Were Birds", "")
    expect named_in(shown) == kept[..min(step, 12)].sorted_by(thing => Int(thing))
    tab.click(css(".choice button:first-child"))
    wait(1500ms)
  }

  expect hoard(tab) == kept.map(thing => Text(thing.name))
  expect tab.is_visible("Ever since") and tab.count(css(".onward")) == 0
}

test "the people are offered what was kept, less what they've used" {
  tab = open_myth(churned)
  tab.click("Let the gods rest")
  expect tab.is_visible("What will they cook over?") and tab.texts(css(".tile")) == hoard(tab)
  wait(500ms)
  tab.click("wolves")
  expect tab.texts(css(".news")) == [
    "They cooked over the wolves. They pant on it, in a ring. You get about a third of it back.",
  ]
  wait(1500ms)
  tab.click("Go on")
  expect tab.is_visible("What will they cook?")
  expect tab.texts(css(".tile")) == hoard(tab).filter(name => name != "wolves")
}

test "the keyboard is enough, and pressing Enter once too often sinks nothing" {
  tab = open_myth("2-")
  tab.press("enter")
  wait(2200ms)
  tab.press("enter")
  expect offered(tab).size == 3
  for key in ["tab", "tab", "enter"] { tab.press(key) }
  wait(1500ms)
  expect hoard(tab) == ["fish"] and tab.is_focused("Churn the sea")
}

test "every kind of screen fits a phone, with its controls in sight" {
  set_time_limit(2m)
  for code in ["2-", "6-kjmrwlftz8g2", sky_fish, "{sky_fish}h", "{sky_fish}hsb"] {
    tab = open_myth(code)
    tab.resize(360, 740)
    if tab.count(css(".onward")) > 0 { go_on(tab) }
    dock = tab.bounding_box(css(".dock"))
    expect not tab.overflows_horizontally(css("html")) and dock.y + dock.height <= 740.0
    tab.close()
  }
}

test "nothing that a person does at random breaks the page" {
  set_time_limit(2m)
  open_myth("10-qb6irxl7tzf").run_random_steps(40)
}
