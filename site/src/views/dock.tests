// What a screen reader says of the options.
import test_tabs { BrowserTab, css }
import ../playing { go_on, open_myth }
import ../rules/codes { to_code }
import ../rules/myth { myth_after }
import ../story/giveaways { named_in }

with test_tabs

// The control's name, and then whatever describes it.
fn spoken(tab: BrowserTab, target: Str) -> List<Text> {
  ids = tab.attribute(target, "aria-describedby") else ""
  [tab.name_of(target)] + ids.words().list().flat_map(id => tab.texts(css("#{id}")))
}

test "a screen reader tells two cards with the same words apart by their features" {
  tab = open_myth("755726-")
  go_on(tab)
  expect spoken(tab, "Keep the churn gods") == ["Keep the churn gods", "slow, hard, round"]
  expect spoken(tab, "Keep the god churns") == ["Keep the god churns", "green, tall, rooted"]
}

test "a screen reader gets all that's printed on any option, and no name that's yet to be kept" {
  set_time_limit(3m)
  step = each(0, 1, 6, 11, 12, 19)
  myth = myth_after(u32(300 + step), List.filled_by(step, turn => u8(turn * 5 + step)))
  tab = open_myth(to_code(myth))
  go_on(tab)
  for place in 1..=myth.options().size {
    option = css(".choice button:nth-child({place})")
    said = spoken(tab, option).join(" ")
    [printed] = tab.texts(option) else panic("there's one option in each place")
    expect said.ends_with(printed)
    expect named_in(said).all(thing => myth.sea.kept.has(thing))
  }
}
