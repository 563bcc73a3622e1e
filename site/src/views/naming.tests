import codec
import sha256
import test_tabs { BrowserTab, css, open_tab, role, wait }
import ../playing {
  copied_by, go_on, hoard, offered, open_myth, open_page, save_elsewhere, saved_code, stir,
  take_turn, tells, tells_of,
}
import ../rules/myth { myth_of }
import ../samples { needs_met, sky_fish, with_names }

with test_tabs

fn enter(tab: BrowserTab, left: Str, right: Str) {
  tab.type("The left god", left)
  tab.type("The right god", right)
  tab.click("Save the names")
}

fn name_gods(tab: BrowserTab, left: Str, right: Str) {
  tab.click("Name the gods")
  enter(tab, left, right)
  expect not is_form_open(tab)
}

fn is_form_open(tab: BrowserTab) -> Bool { tab.is_visible("Save the names") }

fn filled_in(tab: BrowserTab) -> List<Text> {
  [tab.value("The left god"), tab.value("The right god")]
}

fn copied_address(tab: BrowserTab) -> Text {
  link = copied_by(tab, "Copy a link")
  "/?{link.cut('?').1 else panic("a link has a query")}"
}

fn digest(story: Str) -> Text { codec.hex(sha256.sha256(story)) }

test "the story has the new names, which are saved at once and fixed by the first choice" {
  tab = open_myth("4242-")
  tab.click("Name the gods")
  expect filled_in(tab) == ["Pakkeko", "Yennira"]
  enter(tab, "Tiamat", "Apsu")
  cast =
    "One was Tiamat, who counts everything twice. The other was Apsu, who is older on one side."
  expect tells(tab, cast)
  tab.reload()
  expect tells(tab, cast)

  go_on(tab)
  expect offered(tab) == ["the curd gods", "the singing rope gods", "the sweet foam curds"]
  expect tab.is_visible("Name the gods")
  tab.click("Keep the curd gods")
  expect tells(tab, "Tiamat pulled, and Apsu pulled back")
  expect tells(tab, "Tiamat caught the curd gods") and not tab.is_visible("Name the gods")
}

// The digests in this file are of the stories that the page told before gods could be named.
test "the names last through a whole myth, and travel in both of its links" {
  set_time_limit(4m)
  tab = open_myth("4242-")
  name_gods(tab, "Tiamat", "Apsu")
  for step, thing in myth_of("{needs_met}6hb").choices() {
    place = myth_of(saved_code(tab)).options().find(thing) else panic("it's an option")
    if step == 18 { stir(tab) } else { go_on(tab) }
    tab.click(css(".choice button:nth-child({place + 1})"))
    wait(1500ms)
    if step is 17 | 20 {
      friend = open_tab(copied_address(tab), browser: "friend")
      expect tells_of(friend, "Tiamat", "Apsu") and not friend.is_visible("Name the gods")
      expect friend.texts(css(".verse")) == tab.texts(css(".verse"))
      expect copied_by(friend, "Copy the story") == copied_by(tab, "Copy the story")
      friend.close()
    }
  }

  story = copied_by(tab, "Copy the story")
  expect not story.contains("Pakkeko") and not story.contains("Yennira")
  expect digest(story.replace("Tiamat", "Pakkeko").replace("Apsu", "Yennira"))
    == "6e97c875506a4b5cd9ad0a0275061ce8b410c61bad7e7584d8dd718f5f8ad6aa"
}

test "names are tidied, and can be changed again" {
  tab = open_myth("4242-")
  name_gods(tab, " iZANAGI ", "izanami")
  expect tells_of(tab, "Izanagi", "Izanami")
  tab.click("Name the gods")
  expect filled_in(tab) == ["Izanagi", "Izanami"]
  enter(tab, "Io", "Quetzalcoatl")
  expect tells_of(tab, "Io", "Quetzalcoatl")
}

test "the form says which name won't do and why, and neither changes" {
  set_time_limit(2m)
  tab = open_myth("4242-")
  tab.click("Name the gods")
  for (typed, why) in [
    ("", "needs at least 2 letters."),
    ("Q", "needs at least 2 letters."),
    ("Quetzalcoatls", "can't have more than 12 letters."),
    ("Old Man", "must be one word, with only the letters A to Z."),
    ("R2", "must be one word, with only the letters A to Z."),
    ("[left]", "must be one word, with only the letters A to Z."),
    ("TIAMAT", "must differ from the other's."),
    ("Moon", "is the word for something still in the sea, and the storyteller can't say that yet."),
  ] {
    enter(tab, "Tiamat", typed)
    expect tab.texts(css(".field-error")) == ["The right god's name {why}"]
    expect filled_in(tab) == ["Tiamat", typed] and tab.is_focused("The right god")
    expect saved_code(tab) == "4242-"
  }

  enter(tab, "Q", "Apsu")
  expect tab.texts(css(".field-error")) == ["The left god's name needs at least 2 letters."]
  expect tab.is_focused("The left god") and tab.value(css("[aria-invalid=true]")) == "Q"

  tab.type("The left god", "Tiamat")
  tab.click("Cancel")
  expect tells_of(tab, "Pakkeko", "Yennira") and saved_code(tab) == "4242-"
  tab.click("Name the gods")
  expect filled_in(tab) == ["Pakkeko", "Yennira"] and tab.count(css(".field-error")) == 0
}

test "your names stay out of a friend's myth" {
  set_time_limit(2m)
  tab = open_myth("4242-")
  name_gods(tab, "Tiamat", "Apsu")
  address = "/?myth={sky_fish}hsb"
  tab.visit(address)
  expect tells_of(tab, "Pakkira", "Orani") and not tab.is_visible("Name the gods")
  expect copied_address(tab) == address
  expect digest(copied_by(tab, "Copy the story"))
    == "c784760a6c3caaba690c138c6fb73b873c779ddc35fc5cd5e5b834ef051f2c54"
  tab.click("Churn your own")
  expect tells_of(tab, "Tiamat", "Apsu")

  tab.click("Name the gods")
  tab.back()
  expect not is_form_open(tab) and tells_of(tab, "Pakkira", "Orani")
}

test "naming the gods of the very first sea saves that sea too" {
  tab = open_tab("/")
  name_gods(tab, "Tiamat", "Apsu")
  story = tab.texts(css(".verse"))
  tab.reload()
  expect tells_of(tab, "Tiamat", "Apsu") and tab.texts(css(".verse")) == story
}

test "gods who have their own invented names count as never renamed" {
  tab = open_myth("4242-")
  name_gods(tab, "Pakkeko", "Yennira")
  expect saved_code(tab) == "4242-"
  name_gods(tab, "Yennira", "Pakkeko")
  expect saved_code(tab) == "4242.Yennira.Pakkeko-" and tells_of(tab, "Yennira", "Pakkeko")
  name_gods(tab, "pakkeko", "YENNIRA")
  expect saved_code(tab) == "4242-"
}

test "the keyboard is enough to name the gods, or to think better of it" {
  tab = open_myth("4242-")
  for key in ["shift+tab", "shift+tab", "enter"] { tab.press(key) }
  expect tab.is_focused("The left god")
  tab.press("tab")
  expect tab.is_focused("The right god")
  tab.type("The right god", "Ada")
  tab.press("enter")
  expect tells_of(tab, "Pakkeko", "Ada") and tab.is_focused("Name the gods")

  tab.press("enter")
  tab.type("The left god", "Io")
  tab.press("escape")
  expect tells_of(tab, "Pakkeko", "Ada") and tab.is_focused("Name the gods")
}

test "the first cards can rise behind the form, and are still there after it" {
  tab = open_myth("4242-")
  tab.click("Churn the sea")
  tab.click("Name the gods")
  wait(2200ms)
  expect tab.is_focused("The left god")
  enter(tab, "Tiamat", "Apsu")
  expect tells(tab, "Tiamat pulled, and Apsu pulled back")
  tab.click("Keep the curd gods")
  expect saved_code(tab) == "4242.Tiamat.Apsu-5"
}

test "the form fits a phone, and the picture doesn't move when the button goes" {
  set_time_limit(2m)
  width = each(360, 745, 1000)
  tab = open_myth("4242-")
  tab.resize(width, 640)
  top = tab.bounding_box(css("canvas")).y
  tab.tap("Name the gods")
  enter(tab, "Tiamat", "Moon")
  wait(500ms)
  box = tab.bounding_box(role(:dialog))
  expect box.x >= 0.0 and box.x + box.width <= F64(width) and box.y + box.height <= 640.0
  expect not tab.overflows_horizontally(css("html"))
  enter(tab, "Tiamat", "Apsu")
  take_turn(tab, 1)
  expect tab.bounding_box(css("canvas")).y.is_near(top, 1.0)
}

test "the form saves nothing over what another tab has done since it opened" {
  set_time_limit(2m)
  code = each("4242-5", "3-", "4242.Io.Ada-")
  is_heard = each(false, true)
  tab = open_myth("4242-")
  tab.click("Name the gods")
  save_elsewhere(tab, code, is_heard: is_heard)
  enter(tab, "Tiamat", "Apsu")
  gods = gods_in(myth_of(code))
  expect saved_code(tab) == code and tells_of(tab, gods.left.name, gods.right.name)
  expect tab.is_visible("Another tab has changed this world, so your names weren't given.")
}

test "names that are given in one tab are kept by a choice in another" {
  first = open_myth("4242-")
  second = open_page()
  name_gods(first, "Tiamat", "Apsu")
  wait(100ms)
  take_turn(second, 1)
  expect tells(first, "Tiamat caught the curd gods") and not first.is_visible("Name the gods")
}

test "a choice doesn't lose names that this tab hasn't heard of" {
  tab = open_myth("4242-")
  go_on(tab)
  save_elsewhere(tab, "4242.Io.Ada-", is_heard: false)
  tab.click("Keep the curd gods")
  expect saved_code(tab) == "4242.Io.Ada-" and hoard(tab).is_empty() and tells_of(tab, "Io", "Ada")
}

const plurals: List<Text> = [
  "Cows", " fISHES ", "Rains", "Snows", "Grasses", "Salts", "Lightnings", "Honeys", "Barleys",
]

test "the form refuses a thing's plural for either god, as it does Pearl" {
  set_time_limit(3m)
  why = "is the word for something still in the sea, and the storyteller can't say that yet."
  tab = open_myth("4242-")
  tab.click("Name the gods")
  for typed in plurals + ["Pearl"] {
    enter(tab, typed, "Apsu")
    expect tab.texts(css(".field-error")) == ["The left god's name {why}"]
    enter(tab, "Tiamat", typed)
    expect tab.texts(css(".field-error")) == ["The right god's name {why}"]
  }

  expect saved_code(tab) == "4242-"
}

test "the form takes a name that only hints at a thing, or has its name inside" {
  set_time_limit(3m)
  tab = open_myth("4242-")
  for name in [
    "Sunny", "Luna", "Robin", "Snake", "Sunita", "Beatrice", "Wolfgang", "Raines", "Belle",
  ] {
    name_gods(tab, name, "Apsu")
    expect saved_code(tab) == "4242.{name}.Apsu-"
  }
}

test "a link to a god called Cows is refused" {
  tab = open_myth("4242-")
  tab.visit("/?myth={with_names(needs_met, "Cows.Apsu")}")
  expect tab.is_visible("That link doesn't hold a whole myth, so here is your own sea.")
  expect hoard(tab).is_empty() and tells_of(tab, "Pakkeko", "Yennira")
}

test "a myth that was saved with a god called Cows goes on, under its invented names" {
  tab = open_myth("4242.Cows.Apsu-9")
  expect hoard(tab) == ["wolves"] and tells_of(tab, "Pakkeko", "Yennira")
  tab.click("New sea")
  expect tab.is_visible("Let it sink")
  tab.click("Cancel")
  go_on(tab)
  expect offered(tab) == ["the sea curds", "the sea wolves", "the shining sea foam"]
  tab.click("Keep the sea curds")
  expect saved_code(tab) == "4242-9w"
}

test "a refused name stays out of the link, and stays saved until the next choice" {
  code = with_names(needs_met, "Apsu.Fishes")
  tab = open_myth(code)
  expect copied_by(tab, "Copy a link").ends_with("?myth={needs_met}")
  expect saved_code(tab) == code
  tab.click("Something stirs below")
  wait(1s)
  tab.click("tigers")
  expect saved_code(tab) == "{needs_met}6"
}

test "a tab that hasn't heard of a myth with a god called Cows saves nothing over it" {
  set_time_limit(2m)
  button = each("Keep the curd gods", "Save the names", "New sea")
  tab = open_myth("4242-")
  go_on(tab)
  if button == "Save the names" { tab.click("Name the gods") }
  save_elsewhere(tab, "4242.Cows.Apsu-9", is_heard: false)
  tab.click(button)
  expect saved_code(tab) == "4242.Cows.Apsu-9" and hoard(tab) == ["wolves"]
}

test "gods who have lost a refused name can be named again, in the same sea" {
  tab = open_myth("4242.Tiamat.Fishes-")
  expect tells_of(tab, "Pakkeko", "Yennira")
  name_gods(tab, "Tiamat", "Apsu")
  expect saved_code(tab) == "4242.Tiamat.Apsu-"
}
