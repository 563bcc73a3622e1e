import ./giveaways { named_in }

table legacy_word(outcome: Outcome) -> Str {
  :peace => "Every year there is a festival"
  :truce => "taboo"
  :feud  => "curse"
}

test "each craft has its own festival, taboo and curse, of the offering and its two things" {
  var lines = Set<Text>()
  for craft in Craft.all {
    for outcome in Outcome.all {
      line = legacy(craft, outcome, :bells, (:moon, :salt))
      expect (line, named_in(line)) == (line, [Thing.moon, :salt, :bells])
      expect named_in(legacy(craft, outcome, :rope, (:rope, :rope))).is_empty()
      expect Outcome.all.filter(other => line.contains(legacy_word(other))) == [outcome]
      expect line.ends_with("the worse for it ever since.") == (outcome == :feud)
      lines.add(line)
    }
  }

  expect lines.size == 9
}

expect Set.of(closings).size == 4 and named_in(closings.join(" ")).is_empty()
