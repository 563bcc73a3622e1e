import ../rules/sea { Sea }
import ../rules/things { creatable_things }
import ./giveaways { named_in }
import ./gods { gods_of }
import ./narrator { Narrator, plain_text }

test "every thing troubles every craft through its two things, and names nothing by itself" {
  narrator = Narrator(Sea(0), gods_of(0))
  for craft in Craft.all {
    expect named_in("{heading(craft)} {stirring(craft)} {complaint(craft)}").is_empty()
    for thing in creatable_things() {
      line = trouble(thing, craft, (:rope, :churn))
      (folk, event) = folk_and_event(craft)
      for part in ["the [rope]", "the [churn]", folk, event] {
        expect (line, line.contains(part)) == (line, true)
      }

      expect (line, named_in(line)) == (line, [thing])
      expect (line, named_in(plain_text(narrator.tell(line)))) == (line, [])
    }
  }
}

test "each thing's trouble is its own" {
  deeds = creatable_things().map(thing => mischief(thing, "", "", "", "").replace(thing.name, ""))
  expect Set.of(deeds).size == 36
}
