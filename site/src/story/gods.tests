import ../rules/god_names { GodNames, read_names }
import ../rules/myth { myth_after }
import ./story { story_of }

test "the two gods can be told apart" (seed: u32) {
  Gods { left, right } = gods_of(seed)
  expect left.name != right.name and left.epithet != right.epithet and left.look != right.look
}

expect gods_of(1) != gods_of(2)

test "every invented name is one that the form would take as it is" {
  for opening in openings {
    for ending in endings {
      expect read_names(opening + ending, "Ada").left == opening + ending
    }
  }
}

test "apart from the two names, a myth is offered and told as it would have been" (
  seed: u32,
  picks: [u8; 21],
  steps: u8,
  is_asking: Bool,
) {
  made = picks[..Int(steps) % 22]
  plain = myth_after(seed, made)
  named = myth_after(seed, made, names: GodNames { left: "Tiamat", right: "Apsu" })
  Gods { left, right } = gods_of(seed)
  expect gods_in(plain) == gods_of(seed) and named.options() == plain.options()
  expect gods_in(named)
    == Gods { left: God { ..left, name: "Tiamat" }, right: God { ..right, name: "Apsu" } }
  expect story_of(named, is_asking: is_asking).text()
    == story_of(plain, is_asking: is_asking)
      .text()
      .replace(left.name, "Tiamat")
      .replace(right.name, "Apsu")
}
