// Follows whole myths as a reader would, who has only the words to tell one thing from another.
import ../rules/myth { myth_after }
import ../rules/things { Thing }
import ./gods { gods_of }
import ./narrator { Narrator }
import ./reading { churnings_in, coinages, verses_after }
import ./story { latest_news, story_of }

// What a reader takes for the name. That's the same whether it's single or plural, alone or in a
// group, and whatever order its adjectives come in.
fn name_in(phrase: Str) -> Text {
  (whole, after_group) = phrase.cut_text(" of ")
  words = (after_group else whole).words().list()
  nouns = words.size - min(words.size, 2)
  (words[..nouns].sorted() + words[nouns..].map(singular)).join(" ")
}

fn singular(noun: Str) -> Str {
  match noun {
    "cattle" => "cow"
    "geese" => "bird"
    "peaches" => "peach"
    "skies" => "sky"
    "wolves" => "wolf"
    else => noun.strip_suffix("s") else noun
  }
}

expect name_in("a herd of swift cold sea horses") == name_in("cold swift sea horse")
expect name_in("swift sea horses") != name_in("sea horses")

// `sunk` has the name from each card that was let go, and the thing that was on it.
fn expect_not_sunk(sunk: Map<Text, Thing>, words: Str, thing: Thing) {
  if sunk.get(name_in(words)) is some(owner) { expect (words, thing) == (words, owner) }
}

test "nothing is offered or spoken of under the name that another thing sank under" (
  seed: u32,
  picks: [u8; 21],
) {
  story = story_of(myth_after(seed, picks))
  var sunk = Map<Text, Thing>(), narrator = Narrator(myth_after(seed, []).sea, gods_of(seed))
  for turn in 0..12 {
    // The story calls the things that rise what their cards do.
    cards = myth_after(seed, picks[..turn]).options().map(thing => narrator.coin(thing))
    [rising, outcome] = churnings_in(story)[turn].paragraphs else panic("a turn has two paragraphs")
    expect coinages(rising).ends_with(cards)
    for said in coinages(rising) { expect_not_sunk(sunk, said.words, said.thing) }

    myth = myth_after(seed, picks[..turn + 1])
    narrator = Narrator(myth.sea, gods_of(seed))
    for card in cards {
      if myth.sea.sunk.has(card.thing) { sunk[name_in(card.words)] = card.thing }
    }

    news = latest_news(myth, narrator) else panic("a thing has been kept")
    for said in coinages(outcome + news) { expect_not_sunk(sunk, said.words, said.thing) }

    // The cards, the title and the glossary all take their names from here.
    for thing in Thing.all { expect_not_sunk(sunk, narrator.name(thing), thing) }
    expect Set.of(Thing.all.map(thing => name_in(narrator.name(thing)))).size == Thing.all.size
  }

  expect sunk.size == 24
  for verse in verses_after(story, "The last churning") {
    for said in verse.paragraphs.flat_map(coinages) {
      expect_not_sunk(sunk, said.words, said.thing)
    }
  }
}
