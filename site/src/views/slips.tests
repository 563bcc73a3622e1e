// Reads all that the page has to say, in search of the name of a thing that hasn't been kept.
import test_tabs { BrowserTab, css, role, wait }
import ../playing { go_on, offered, open_myth, save_elsewhere, saved_code, stir }
import ../rules/codes { to_code }
import ../rules/myth { myth_after }
import ../rules/things { Thing }
import ../samples { sky_fish }
import ../story/giveaways { named_in }

with test_tabs

// `screen` gives a control's label in place of its text, so this reads both. The page's title may
// say "Birds".
fn expect_names_exactly(tab: BrowserTab, kept: [Thing]) {
  shown = "{tab.screen()} {tab.texts(css("body"))[0]}".replace("Before There Were Birds", "")
  expect named_in(shown) == kept.sorted_by(thing => Int(thing))
}

fn expect_both_tabs_name_exactly(tab: BrowserTab, kept: [Thing]) {
  tab.click("Words")
  expect tab.count(css(".lost .riddle")) == 2 * kept.size
  expect_names_exactly(tab, kept)
  tab.click("Story")
  expect_names_exactly(tab, kept)
}

test "at every step of many myths, the Story and the Words name only what was kept" {
  set_time_limit(6m)
  for step in 0..=18 {
    myth = myth_after(u32(100 + step), List.filled_by(step, turn => u8(turn * 5 + step)))
    tab = open_myth(to_code(myth))
    expect_both_tabs_name_exactly(tab, myth.sea.kept)
    if step < 18 {
      go_on(tab)
      expect tab.count(css(".choice button")) == myth.options().size
      expect_both_tabs_name_exactly(tab, myth.sea.kept)
    }

    if step < 12 {
      // It's the story's name for a thing that sinks with it, so the card has to have the same.
      told = tab.texts(css(".verse:last-child .coined")).map(name => "the {name}")
      expect offered(tab).size == 3 and told.ends_with(offered(tab))
    }

    // Neither reading nor churning is a choice.
    expect saved_code(tab) == to_code(myth)
    tab.close()
  }
}

test "through the grudges too, the Story and the Words name only what was kept" {
  set_time_limit(3m)
  for step in 18..=21 {
    myth = myth_after(u32(200 + step), List.filled_by(step, turn => u8(turn * 5 + step)))
    tab = open_myth(to_code(myth))
    expect_both_tabs_name_exactly(tab, myth.sea.kept)
    if step < 21 {
      if step == 18 { stir(tab) } else { go_on(tab) }
      expect tab.count(css(".choice button")) == 24 - step
      expect_both_tabs_name_exactly(tab, myth.sea.kept)
    }

    expect saved_code(tab) == to_code(myth)
    tab.close()
  }
}

// Points at a made-up name and then presses it, which should each give the same explanation.
fn explanation_of(tab: BrowserTab, name: Str) -> Text {
  tab.hover(name)
  wait(500ms)
  [pointed_at] = tab.texts(css(".riddle")) else panic("one name is explained")
  tab.click(name)
  wait(600ms)
  expect tab.texts(css("dialog .riddle")) == [pointed_at]
  said = "{tab.name_of(role(:dialog))} {tab.texts(role(:dialog))[0].replace("Close", " ")}"
  tab.click("Close")
  wait(600ms)
  said
}

test "an explanation names only what had been kept when its words were said" {
  set_time_limit(3m)
  myth = myth_after(7, [0; 18])
  tab = open_myth(to_code(myth))
  first_churning =
    1 + (tab.texts(css(".verse h3")).find("The first churning") else panic("it's told"))
  var named = Set<Thing>()
  for turn in 0..12 {
    // A turn's first paragraph ends with the three that rose.
    rising = ".verse:nth-child({first_churning + turn}) h3 + .passage"
    for place in 1..=3 {
      said = explanation_of(tab, css("{rising} > span:nth-last-of-type({place}) [role=button]"))
      for thing in named_in(said) {
        expect (said, myth.sea.kept[..turn].has(thing)) == (said, true)
        named.add(thing)
      }
    }
  }

  expect named.size >= 6
}

test "an explanation from a friend's myth doesn't stay open over your own" {
  tab = open_myth("2-")
  tab.visit("/?myth={sky_fish}")
  tab.click("Churn your own")
  tab.back()
  tab.tap(css(".verse:last-child .coined"))
  wait(500ms)
  expect named_in(tab.texts(css("dialog .riddle"))[0]) == [Thing.fish]
  tab.forward()
  expect_names_exactly(tab, [])
}

test "an explanation doesn't outlast a myth that another tab has let sink" {
  tab = open_myth("2-b")
  tab.tap(css(".news .coined"))
  wait(500ms)
  expect named_in(tab.texts(css("dialog .riddle"))[0]) == [Thing.fish]
  save_elsewhere(tab, "7-")
  expect_names_exactly(tab, [])
}
