import test_tabs { BrowserTab, css, open_blank_tab, open_tab, wait }
import ./art/animals
import ./playing {
  go_on, hoard, offered, open_myth, open_page, save_elsewhere, saved_code, take_turn, tells_of,
}
import ./rules/things { Thing }
import ./samples { churned, sky_fish }
import ./story/giveaways { named_in }

with test_tabs

test "at first there is a white sea under a dark sky" {
  tab = open_tab("/")
  wait(100ms)
  box = tab.bounding_box(css("canvas"))
  sky = tab.color_at(css("canvas"), 4.0, 4.0)
  sea = tab.color_at(css("canvas"), box.width / 2.0, box.height - 4.0)
  expect sky.r < 60 and sky.b < 100
  expect min(sea.r, sea.b) > 160
}

test "churning brings up three things, and keeping one gives the story its name" {
  tab = open_myth("2-")
  expect tab.is_visible("Turn 1 of 12") and tab.is_visible("The Book of the Sky Foam")
  tab.click("Churn the sea")
  expect tab.is_disabled("Churn the sea") and offered(tab).is_empty()
  wait(1500ms)
  expect offered(tab) == ["the shining sea foam", "the sea gods", "the rope churns"]
  expect tab.texts(css(".offer small"))[1] == "gliding, wet, shining"
  expect tab.count(css(".kept")) == 0
  expect tab.attribute(css(".offer:nth-child(2) path:first-child"), "d") == animals.fish()[0].path

  wait(700ms)
  tab.click("Keep the sea gods")
  expect tab.is_visible("Turn 2 of 12") and tab.is_visible("The Book of the Sky Fish")
  expect hoard(tab) == ["fish"] and tab.texts(css(".verse .kept")) == ["fish"]
  expect tab.texts(css(".news"))[0].starts_with("The fish. They wriggled loose")
  expect tab.has_text(css(".verse"), "The shining sea foam and the rope churns slipped under")
}

test "through a whole myth, nothing but the title names what hasn't been kept" {
  set_time_limit(2m)
  tab = open_myth("7-")
  kept: List<Thing> = [
    :wind, :mushrooms, :rivers, :moths, :wolves, :grass, :rain, :peaches, :salt, :stars, :cattle,
    :birds,
  ]
  for step in 0..18 {
    go_on(tab)
    shown = tab.screen().replace("Before There Were Birds", "")
    expect named_in(shown) == kept[..min(step, 12)].sorted_by(thing => Int(thing))
    tab.click(css(".choice button:first-child"))
    wait(1500ms)
  }

  expect hoard(tab) == kept.map(thing => Text(thing.name))
  expect tab.is_visible("Ever since") and tab.count(css(".onward")) == 0
}

test "the people are offered what was kept, less what they've used" {
  tab = open_myth(churned)
  tab.click("Let the gods rest")
  expect tab.is_visible("What will they cook over?") and tab.texts(css(".tile")) == hoard(tab)
  wait(500ms)
  tab.click("wolves")
  expect tab.texts(css(".news")) == [
    "They cooked over the wolves. They pant on it, in a ring. You get about a third of it back.",
  ]
  wait(1500ms)
  tab.click("Go on")
  expect tab.is_visible("What will they cook?")
  expect tab.texts(css(".tile")) == hoard(tab).filter(name => name != "wolves")
}

test "the keyboard is enough, and pressing Enter once too often sinks nothing" {
  tab = open_myth("2-")
  tab.press("enter")
  wait(2200ms)
  tab.press("enter")
  expect offered(tab).size == 3
  for key in ["tab", "tab", "enter"] { tab.press(key) }
  wait(1500ms)
  expect hoard(tab) == ["fish"] and tab.is_focused("Churn the sea")
}

test "a reload brings back nothing that sank, and doesn't change what's about to rise" {
  tab = open_page()
  take_turn(tab, 1)
  go_on(tab)
  (story, offer) = (tab.texts(css(".verse")), offered(tab))
  tab.reload()
  go_on(tab)
  expect tab.texts(css(".verse")) == story and offered(tab) == offer and hoard(tab).size == 1
}

test "the name on a card sinks with it, and a reload doesn't bring it back" {
  tab = open_myth("16642-")
  go_on(tab)
  expect offered(tab) == ["the singing rope churns", "the sky god", "the sea gods"]
  tab.click("Keep the sky god")
  wait(1500ms)
  for _ in 0..2 {
    go_on(tab)
    expect offered(tab) == ["the swift rope gods", "the singing sea gods", "the churn foam"]
    expect tab.is_visible("Keep the singing sea gods")
    tab.reload()
  }
}

test "what sinks in one tab is no longer offered in another" {
  first = open_myth("2-")
  second = open_page()
  go_on(first)
  go_on(second)
  first.click("Keep the sea gods")
  wait(100ms)
  expect offered(second).is_empty() and hoard(second) == ["fish"]
  go_on(second)
  expect offered(second) == ["the singing fish churns", "the red fish god", "the rope gods"]
}

test "a choice is refused if another tab chose a moment earlier, and this one catches up" {
  tab = open_myth("2-")
  go_on(tab)
  save_elsewhere(tab, "2-b", is_heard: false)
  tab.click("Keep the rope churns")
  expect saved_code(tab) == "2-b" and hoard(tab) == ["fish"] and tab.is_enabled("Churn the sea")
  take_turn(tab, 1)
  expect saved_code(tab) == "2-by" and hoard(tab) == ["fish", "bells"]
}

test "a choice doesn't bring back a myth that another tab has just let sink" {
  tab = open_myth(churned)
  go_on(tab)
  save_elsewhere(tab, "2-", is_heard: false)
  tab.click("wolves")
  expect saved_code(tab) == "2-" and tab.is_visible("Turn 1 of 12")
}

test "of two tabs that are asking at once, the first to choose has its way" {
  set_time_limit(2m)
  tabs = [open_page(), open_page()]

  // The first choice of all is saved over nothing, and the two tabs have different seas until then.
  var code = ""
  for turn in 0..4 {
    (quick, slow) = (tabs[turn % 2], tabs[1 - turn % 2])
    for tab in tabs { go_on(tab) }
    quick.click(css(".offer:first-child"))
    wait(1500ms)
    expect saved_code(quick).starts_with(code) and offered(slow).is_empty()
    expect hoard(quick).size == turn + 1 and hoard(slow) == hoard(quick)
    code = saved_code(quick)
  }
}

test "the myth goes on when it can't be saved" {
  tab = open_myth("2-")
  tab.set_storage_full(true)
  take_turn(tab, 2)
  take_turn(tab, 3)
  expect hoard(tab) == ["fish", "wolves"]

  // Those choices are still not to be lost without asking.
  tab.click("New sea")
  tab.click("Cancel")
  expect hoard(tab) == ["fish", "wolves"]

  tab.set_storage_full(false)
  take_turn(tab, 1)
  expect saved_code(tab).starts_with("2-b9") and hoard(tab).size == 3
}

test "a choice that couldn't be saved brings a notice, and is offered again after a reload" {
  tab = open_myth("2-")
  tab.set_storage_full(true)
  go_on(tab)
  tab.click("Keep the sea gods")
  expect hoard(tab) == ["fish"] and tab.is_visible("Your changes couldn't be saved on this device.")
  tab.reload()
  go_on(tab)
  expect offered(tab) == ["the shining sea foam", "the sea gods", "the rope churns"]
}

fn open_older_myth(code: Str) -> BrowserTab {
  tab = open_blank_tab()
  tab.store(:local, "myth", "\"{code}\"")
  tab.visit("/")
  tab.set_frame_rate(2)
  tab
}

test "a myth that an older version of the page saved goes on from where it was" {
  tab = open_older_myth("2-b")
  expect hoard(tab) == ["fish"]
  take_turn(tab, 1)
  tab.reload()
  expect saved_code(tab) == "2-by" and hoard(tab) == ["fish", "bells"]
}

test "a myth that an older version saved sinks only after a yes, and then stays sunk" {
  tab = open_older_myth("2-b")
  tab.click("New sea")
  expect hoard(tab) == ["fish"]
  tab.click("Let it sink")
  tab.reload()
  expect tab.is_visible("Turn 1 of 12") and hoard(tab).is_empty()
}

test "a saved myth that breaks the rules is set aside" {
  tab = open_myth("2-bp")
  expect tab.is_visible("Turn 1 of 12")
  take_turn(tab, 1)
  expect hoard(tab).size == 1
}

test "the last sea can be played and saved" {
  tab = open_myth("4294967295-")
  expect tells_of(tab, "Pakkeko", "Tovoth")
  go_on(tab)
  expect offered(tab) == ["the rope gods", "the sea gods", "the wandering sky foam"]
  tab.click("Keep the rope gods")
  expect hoard(tab) == ["lightning"] and saved_code(tab) == "4294967295-h"
}

test "a saved myth from beyond the last sea is set aside" {
  tab = open_myth("4294967296-h")
  expect tab.is_visible("Turn 1 of 12") and hoard(tab).is_empty()
}

test "a new sea asks first, and stops a churning that was under way" {
  tab = open_myth("2-b")
  tab.click("New sea")
  tab.click("Cancel")
  expect hoard(tab) == ["fish"] and saved_code(tab) == "2-b"

  tab.click("Churn the sea")
  tab.click("New sea")
  tab.click("Let it sink")
  wait(2s)
  expect hoard(tab).is_empty() and offered(tab).is_empty() and tab.is_enabled("Churn the sea")
  expect saved_code(tab).ends_with("-") and saved_code(tab) != "2-"
}

test "a new sea doesn't ask while nothing has been chosen" {
  tab = open_myth("2-")
  go_on(tab)
  tab.click("New sea")
  expect not tab.is_visible("Let it sink") and offered(tab).is_empty()
  expect saved_code(tab).ends_with("-") and saved_code(tab) != "2-"
}

test "a new sea asks before it loses a choice that this tab hasn't heard of" {
  tab = open_myth("2-")
  save_elsewhere(tab, "2-b", is_heard: false)
  tab.click("New sea")
  expect saved_code(tab) == "2-b" and tab.is_visible("Let it sink")
  tab.click("Cancel")
  expect saved_code(tab) == "2-b" and hoard(tab) == ["fish"]
}

test "a yes to a new sea doesn't sink what another tab has made since the question" {
  set_time_limit(2m)
  for (code, kept_count) in [(sky_fish, 12), ("2-by", 2)] {
    for is_heard in [false, true] {
      tab = open_myth("2-b")
      tab.click("New sea")
      save_elsewhere(tab, code, is_heard: is_heard)
      tab.click("Let it sink")
      expect saved_code(tab) == code and hoard(tab).size == kept_count
      expect tab.is_visible("Another tab has changed this world, so it hasn't sunk.")

      tab.click("New sea")
      tab.click("Let it sink")
      expect hoard(tab).is_empty()
      tab.close()
    }
  }
}

test "a yes sinks the myth that a tab catches up with as it asks" {
  tab = open_myth("2-")
  save_elsewhere(tab, "2-b", is_heard: false)
  tab.click("New sea")
  expect hoard(tab) == ["fish"]
  tab.click("Let it sink")
  expect hoard(tab).is_empty() and saved_code(tab).ends_with("-")
}

test "a yes sinks a myth whose last choice couldn't be saved" {
  tab = open_myth("2-b")
  tab.set_storage_full(true)
  take_turn(tab, 1)
  tab.click("New sea")
  tab.click("Let it sink")
  expect hoard(tab).is_empty()
}

test "every kind of screen fits a phone, with its controls in sight" {
  set_time_limit(2m)
  for code in ["2-", "6-kjmrwlftz8g2", sky_fish, "{sky_fish}h", "{sky_fish}hsb"] {
    tab = open_myth(code)
    tab.resize(360, 740)
    if tab.count(css(".onward")) > 0 { go_on(tab) }
    dock = tab.bounding_box(css(".dock"))
    expect not tab.overflows_horizontally(css("html")) and dock.y + dock.height <= 740.0
    tab.close()
  }
}

test "nothing that a person does at random breaks the page" {
  set_time_limit(2m)
  open_myth("10-qb6irxl7tzf").run_random_steps(40)
}
