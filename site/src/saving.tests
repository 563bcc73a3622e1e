// A choice is saved for good, through reloads, other tabs and older versions of the page.
import test_tabs { css, wait }
import ./playing {
  go_on, hoard, offered, open_myth, open_older_myth, open_page, save_elsewhere, saved_code,
  take_turn, tells_of,
}
import ./samples { churned }

with test_tabs

test "a reload brings back nothing that sank, and doesn't change what's about to rise" {
  tab = open_page()
  take_turn(tab, 1)
  go_on(tab)
  (story, offer) = (tab.texts(css(".verse")), offered(tab))
  tab.reload()
  go_on(tab)
  expect tab.texts(css(".verse")) == story and offered(tab) == offer and hoard(tab).size == 1
}

test "the name on a card sinks with it, and a reload doesn't bring it back" {
  tab = open_myth("16642-")
  go_on(tab)
  expect offered(tab) == ["the singing rope churns", "the sky god", "the sea gods"]
  tab.click("Keep the sky god")
  wait(1500ms)
  for _ in 0..2 {
    go_on(tab)
    expect offered(tab) == ["the swift rope gods", "the singing sea gods", "the churn foam"]
    expect tab.is_visible("Keep the singing sea gods")
    tab.reload()
  }
}

test "what sinks in one tab is no longer offered in another" {
  first = open_myth("2-")
  second = open_page()
  go_on(first)
  go_on(second)
  first.click("Keep the sea gods")
  wait(100ms)
  expect offered(second).is_empty() and hoard(second) == ["fish"]
  go_on(second)
  expect offered(second) == ["the singing fish churns", "the red fish god", "the rope gods"]
}

test "a choice is refused if another tab chose a moment earlier, and this one catches up" {
  tab = open_myth("2-")
  go_on(tab)
  save_elsewhere(tab, "2-b", is_heard: false)
  tab.click("Keep the rope churns")
  expect saved_code(tab) == "2-b" and hoard(tab) == ["fish"] and tab.is_enabled("Churn the sea")
  take_turn(tab, 1)
  expect saved_code(tab) == "2-by" and hoard(tab) == ["fish", "bells"]
}

test "a choice doesn't bring back a myth that another tab has just let sink" {
  tab = open_myth(churned)
  go_on(tab)
  save_elsewhere(tab, "2-", is_heard: false)
  tab.click("wolves")
  expect saved_code(tab) == "2-" and tab.is_visible("Turn 1 of 12")
}

test "of two tabs that are asking at once, the first to choose has its way" {
  set_time_limit(2m)
  tabs = [open_page(), open_page()]

  // The first choice of all is saved over nothing, and the two tabs have different seas until then.
  var code = ""
  for turn in 0..4 {
    (quick, slow) = (tabs[turn % 2], tabs[1 - turn % 2])
    for tab in tabs { go_on(tab) }
    quick.click(css(".offer:first-child"))
    wait(1500ms)
    expect saved_code(quick).starts_with(code) and offered(slow).is_empty()
    expect hoard(quick).size == turn + 1 and hoard(slow) == hoard(quick)
    code = saved_code(quick)
  }
}

test "the myth goes on when it can't be saved" {
  tab = open_myth("2-")
  tab.set_storage_full(true)
  take_turn(tab, 2)
  take_turn(tab, 3)
  expect hoard(tab) == ["fish", "wolves"]

  // Those choices are still not to be lost without asking.
  tab.click("New sea")
  tab.click("Cancel")
  expect hoard(tab) == ["fish", "wolves"]

  tab.set_storage_full(false)
  take_turn(tab, 1)
  expect saved_code(tab).starts_with("2-b9") and hoard(tab).size == 3
}

test "a choice that couldn't be saved brings a notice, and is offered again after a reload" {
  tab = open_myth("2-")
  tab.set_storage_full(true)
  go_on(tab)
  tab.click("Keep the sea gods")
  expect hoard(tab) == ["fish"] and tab.is_visible("Your changes couldn't be saved on this device.")
  tab.reload()
  go_on(tab)
  expect offered(tab) == ["the shining sea foam", "the sea gods", "the rope churns"]
}

test "a myth that an older version of the page saved goes on from where it was" {
  tab = open_older_myth("2-b")
  expect hoard(tab) == ["fish"]
  take_turn(tab, 1)
  tab.reload()
  expect saved_code(tab) == "2-by" and hoard(tab) == ["fish", "bells"]
}

test "a saved myth that breaks the rules is set aside" {
  tab = open_myth("2-bp")
  expect tab.is_visible("Turn 1 of 12")
  take_turn(tab, 1)
  expect hoard(tab).size == 1
}

test "the last sea can be played and saved" {
  tab = open_myth("4294967295-")
  expect tells_of(tab, "Pakkeko", "Tovoth")
  go_on(tab)
  expect offered(tab) == ["the rope gods", "the sea gods", "the wandering sky foam"]
  tab.click("Keep the rope gods")
  expect hoard(tab) == ["lightning"] and saved_code(tab) == "4294967295-h"
}

test "a saved myth from beyond the last sea is set aside" {
  tab = open_myth("4294967296-h")
  expect tab.is_visible("Turn 1 of 12") and hoard(tab).is_empty()
}
