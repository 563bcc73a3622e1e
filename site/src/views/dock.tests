// What a screen reader says of the options.
import test_tabs { BrowserTab, css }
import ../playing { go_on, open_myth }

with test_tabs

// The control's name, and then whatever describes it.
fn spoken(tab: BrowserTab, target: Str) -> List<Text> {
  ids = tab.attribute(target, "aria-describedby") else ""
  [tab.name_of(target)] + ids.words().list().flat_map(id => tab.texts(css("#{id}")))
}

test "a screen reader tells two cards with the same words apart by their features" {
  tab = open_myth("755726-")
  go_on(tab)
  expect spoken(tab, "Keep the churn gods") == ["Keep the churn gods", "slow, hard, round"]
  expect spoken(tab, "Keep the god churns") == ["Keep the god churns", "green, tall, rooted"]
}
