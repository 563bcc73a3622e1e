// New sea asks before it loses a choice or the gods' names, and a yes is about just that myth.
import test_tabs { wait }
import ../playing {
  go_on, hoard, middle_of, offered, open_myth, open_older_myth, open_on_phone, save_elsewhere,
  saved_code, take_turn, tap_at, tells, tells_of,
}
import ../rules/myth { myth_of }
import ../samples { sky_fish }
import ../story/gods { gods_in }

with test_tabs

test "a new sea asks first, and stops a churning that was under way" {
  tab = open_myth("2-b")
  tab.click("New sea")
  tab.click("Cancel")
  expect hoard(tab) == ["fish"] and saved_code(tab) == "2-b"

  tab.click("Churn the sea")
  tab.click("New sea")
  tab.click("Let it sink")
  wait(2s)
  expect hoard(tab).is_empty() and offered(tab).is_empty() and tab.is_enabled("Churn the sea")
  expect saved_code(tab).ends_with("-") and saved_code(tab) != "2-"
}

test "a new sea doesn't ask while nothing has been chosen" {
  tab = open_myth("2-")
  go_on(tab)
  tab.click("New sea")
  expect not tab.is_visible("Let it sink") and offered(tab).is_empty()
  expect saved_code(tab).ends_with("-") and saved_code(tab) != "2-"
}

test "a new sea doesn't ask if the gods have their invented names" {
  tab = open_myth(each("4242-", "4242.Cows.Apsu-"))
  tab.click("New sea")
  expect not tab.is_visible("Let it sink") and myth_of(saved_code(tab)).seed != 4242
}

test "one name can be changed alone, and a new sea loses it only after a yes" {
  tab = open_myth("3-")
  tab.click("Name the gods")
  tab.type("The right god", "Ada")
  tab.click("Save the names")
  expect tells(
    tab,
    "One was Pakkira, who came in by mistake. The other was Ada, who is never wrong.",
  )

  tab.click("New sea")
  expect saved_code(tab) == "3.Pakkira.Ada-"
  tab.click("Let it sink")
  fresh = myth_of(saved_code(tab))
  expect fresh.seed != 3 and fresh.names is none
  expect tells_of(tab, gods_in(fresh).left.name, gods_in(fresh).right.name)
}

test "two taps on Churn your own don't lose your gods' names" {
  set_time_limit(2m)
  gap = each(450ms, 550ms)
  tab = open_on_phone("4242.Tiamat.Apsu-")
  tab.visit("/?myth={sky_fish}hsb")
  spot = middle_of(tab, "Churn your own")
  tap_at(tab, spot)
  wait(gap)
  tap_at(tab, spot)
  expect saved_code(tab) == "4242.Tiamat.Apsu-"

  // Stet itself drops a second tap for half a second, so only the slower one reaches New sea.
  if gap < 500ms {
    wait(1s)
    tab.tap("New sea")
  }

  expect saved_code(tab) == "4242.Tiamat.Apsu-" and tab.is_visible("Begin a new sea?")
  tab.tap("Cancel")
  expect saved_code(tab) == "4242.Tiamat.Apsu-" and tells_of(tab, "Tiamat", "Apsu")

  tab.tap("New sea")
  tab.tap("Let it sink")
  fresh = myth_of(saved_code(tab))
  expect fresh.seed != 4242 and fresh.names is none
  expect tells_of(tab, gods_in(fresh).left.name, gods_in(fresh).right.name)
}

test "a new sea asks before it loses a choice that this tab hasn't heard of" {
  tab = open_myth("2-")
  save_elsewhere(tab, "2-b", is_heard: false)
  tab.click("New sea")
  expect saved_code(tab) == "2-b" and tab.is_visible("Let it sink")
  tab.click("Cancel")
  expect saved_code(tab) == "2-b" and hoard(tab) == ["fish"]
}

test "a new sea asks before it loses names that another tab gave" {
  is_heard = each(false, true)
  tab = open_myth("4242-")
  save_elsewhere(tab, "4242.Io.Ada-", is_heard: is_heard)
  tab.click("New sea")
  expect saved_code(tab) == "4242.Io.Ada-" and tells_of(tab, "Io", "Ada")

  // A yes is only about the names that it was asked about.
  save_elsewhere(tab, "4242.Io.Eve-", is_heard: is_heard)
  tab.click("Let it sink")
  expect saved_code(tab) == "4242.Io.Eve-"
}

test "a yes to a new sea doesn't sink what another tab has made since the question" {
  set_time_limit(2m)
  for (code, kept_count) in [(sky_fish, 12), ("2-by", 2)] {
    for is_heard in [false, true] {
      tab = open_myth("2-b")
      tab.click("New sea")
      save_elsewhere(tab, code, is_heard: is_heard)
      tab.click("Let it sink")
      expect saved_code(tab) == code and hoard(tab).size == kept_count
      expect tab.is_visible("Another tab has changed this world, so it hasn't sunk.")

      tab.click("New sea")
      tab.click("Let it sink")
      expect hoard(tab).is_empty()
      tab.close()
    }
  }
}

test "a yes sinks the myth that a tab catches up with as it asks" {
  tab = open_myth("2-")
  save_elsewhere(tab, "2-b", is_heard: false)
  tab.click("New sea")
  expect hoard(tab) == ["fish"]
  tab.click("Let it sink")
  expect hoard(tab).is_empty() and saved_code(tab).ends_with("-")
}

test "a yes sinks a myth whose last choice couldn't be saved" {
  tab = open_myth("2-b")
  tab.set_storage_full(true)
  take_turn(tab, 1)
  tab.click("New sea")
  tab.click("Let it sink")
  expect hoard(tab).is_empty()
}

test "a myth that an older version saved sinks only after a yes, and then stays sunk" {
  tab = open_older_myth("2-b")
  tab.click("New sea")
  expect hoard(tab) == ["fish"]
  tab.click("Let it sink")
  tab.reload()
  expect tab.is_visible("Turn 1 of 12") and hoard(tab).is_empty()
}
