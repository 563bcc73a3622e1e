import test_tabs { becomes_true, css, open_tab }
import ../playing { copied_by, go_on, hoard, offered, open_myth, saved_code }
import ../rules/myth { myth_of }
import ../samples { needs_met, sky_fish, with_names }

with test_tabs

test "a link shows a friend the same story, from its beginning" {
  maker = open_myth(sky_fish)
  link = copied_by(maker, "Copy a link")
  expect maker.is_visible("The link has been copied.")
  expect link.starts_with("http") and link.ends_with("/?myth={sky_fish}")

  friend = open_tab("/?myth={sky_fish}", browser: "friend")
  expect friend.texts(css(".verse")) == maker.texts(css(".verse"))
  expect friend.bounding_box(css(".verse:first-child")).y > 0.0
  expect maker.bounding_box(css(".verse:first-child")).y < 0.0
}

test "visiting leaves your own myth as it was" {
  tab = open_myth("2-b")
  tab.visit("/?myth={sky_fish}")
  expect hoard(tab).size == 12 and not tab.is_visible("New sea")
  tab.click("Churn your own")
  expect hoard(tab) == ["fish"] and tab.is_visible("New sea")
  go_on(tab)
  tab.back()
  expect hoard(tab).size == 12 and offered(tab).is_empty()
}

test "a link to a myth's earlier turn can't be used to get back what sank" {
  tab = open_myth("2-b")
  tab.visit("/?myth=2-")
  expect hoard(tab) == ["fish"]
  expect tab.is_visible("That link doesn't hold a whole myth, so here is your own sea.")
}

test "a link may have other parameters, which aren't passed on" {
  tab = open_myth("2-b")
  tab.visit("/?utm_source=x&myth={sky_fish}&ref=y")
  expect hoard(tab) == myth_of(sky_fish).sea.kept.map(thing => Text(thing.name))
  expect copied_by(tab, "Copy a link").ends_with("/?myth={sky_fish}") and saved_code(tab) == "2-b"
}

test "a link with nothing in it is refused" {
  tab = open_myth("2-b")
  tab.visit("/?myth=")
  expect tab.is_visible("That link doesn't hold a whole myth, so here is your own sea.")
  expect hoard(tab) == ["fish"]
}

test "a link opens with no offerings or with three that could have been made" {
  set_time_limit(2m)
  tab = open_myth("2-b")
  for letters in ["", "6hb", "6", "6h", "66b", "5hb", "9hb", "6hbc"] {
    tab.visit("/?myth={needs_met}{letters}")
    is_whole = letters is "" | "6hb"
    expect (letters, hoard(tab).size) == (letters, if is_whole { 12 } else { 1 })
    expect tab.is_visible("Copy a link") == is_whole and not tab.is_visible("Something stirs below")
    expect tab.is_visible("That link doesn't hold a whole myth, so here is your own sea.")
      != is_whole
  }
}

test "the story is copied whole" {
  tab = open_myth(sky_fish)
  story = copied_by(tab, "Copy the story")
  expect story.starts_with("The Book of the Sky Fish\n\nIn the beginning\n\n")
  for passage in tab.texts(css(".verse .passage")) { expect story.contains("\n{passage}\n") }
}

test "the picture is saved under the story's title" {
  tab = open_myth(sky_fish)
  tab.click("Save the picture")
  expect becomes_true(10s, () => not tab.downloads().is_empty())
  [picture] = tab.downloads() else panic("there's one picture")
  expect picture.name == "the-book-of-the-sky-fish.png"

  // A PNG's width and height are in its header.
  expect picture.body.be32(16) == 2400 and picture.body.be32(20) == 1600
}

fn saved_picture(code: Str) -> List<u8> {
  tab = open_myth(code)
  count = tab.downloads().size  // These are the whole browser's.
  tab.click("Save the picture")
  expect becomes_true(10s, () => tab.downloads().size > count)
  picture = tab.downloads()[count].body
  tab.close()
  picture
}

test "the saved picture has the offerings in it" {
  set_time_limit(2m)
  pictures = ["hsb", "hsb", "hbs", ""].map(letters => saved_picture("{sky_fish}{letters}"))
  expect pictures[0] == pictures[1] and Set.of(pictures).size == 3
}

test "the gods' names make no difference to the saved picture" {
  set_time_limit(2m)
  expect saved_picture(with_names(sky_fish, "Tiamat.Apsu")) == saved_picture(sky_fish)
}
