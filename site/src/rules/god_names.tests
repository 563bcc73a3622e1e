import ./things { creatable_things }

test "a name loses the spaces around it, and has a capital first and the rest small" {
  expect read_names(" iZANAGI ", "izanami") == GodNames { left: "Izanagi", right: "Izanami" }
  expect read_names("\u{a0}az\t", "ZA\u{3000}") == GodNames { left: "Az", right: "Za" }
  expect read_names("Io", "Quetzalcoatl") == GodNames { left: "Io", right: "Quetzalcoatl" }
}

fn expect_refused(typed: Str, fault: Fault) {
  expect read_names(typed, "Apsu") fails Refusal { side: :left, fault: found } and found == fault
  expect read_names("Tiamat", typed) fails Refusal { side: :right, fault: found } and found == fault
}

test "a name is one word of 2 to 12 letters from A to Z" {
  for typed in ["", "   ", "Q", " Q "] { expect_refused(typed, :too_short) }
  expect_refused("Quetzalcoatls", :too_long)
  for typed in [
    "Old Man",
    "R2",
    "[left]",
    "Zoë",
    "É",
    "Jo-Ann",
    "A.B",
    "O'Neil",
    "@a",
    "`a",
    "a\{",
  ] {
    expect_refused(typed, :not_letters)
  }
}

expect read_names("Tiamat", " TIAMAT") fails Refusal { side: :right, fault: :same }

test "no god is called after a creatable thing, in the single or the plural" {
  for thing in creatable_things() { expect_refused(thing.name, :creatable) }
  for typed in [" MOON ", "Moons", "Pearl", "Wolf", "Cow", "Bird", "Goose", "Geese"] {
    expect_refused(typed, :creatable)
  }
}

test "a god may be called after what's there from the start, or by a word that only hints" {
  for name in ["Sky", "Sea", "God", "Left", "Sunny", "Luna", "Isabella", "Beelzebub", "Timothy"] {
    expect read_names(name, "Apsu").left == name
  }
}
