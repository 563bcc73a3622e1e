import ../rules/myth { myth_after, myth_of }
import ../rules/sea { Sea }
import ../rules/things { Feature, Thing, creatable_things, first_things }
import ../samples { sky_fish }
import ./giveaways { named_in }
import ./gods { gods_of }
import ./reading { churnings_in, headings, is_trouble, told, verse_headed, verses_after }
import ./script

fn every_line() -> List<Text> {
  var lines: List<Text> = [
    script.opening, script.apology, script.waking, script.farewell,
    script.last_line_with_birds, script.last_line_without_birds,
  ]
  lines
    + script.churnings
    + script.namings
    + script.sinkings
    + creatable_things().map(thing => Text(lore(thing)))
}

test "no line of the script names anything by itself" {
  narrator = Narrator(Sea(0), gods_of(0))
  for line in every_line() {
    said = plain_text(narrator.tell(line))
    expect (said, named_in(said)) == (said, [])
  }

  for feature in Feature.all { expect named_in(feature.name).is_empty() }
}

test "the verses come in their order" (seed: u32, picks: [u8; 21]) {
  turns = "first second third fourth fifth sixth seventh eighth ninth tenth eleventh last"
  expect headings(story_of(myth_after(seed, picks)).verses)
    == ["In the beginning"] + turns.words().list().map(turn => "The {turn} churning") + [
      "The people", "How they cooked", "How they courted", "How they traveled", "Ever since",
      "What troubled their cooking", "What troubled their courting", "What troubled their travel",
      "How they live with the sea",
    ]
}

test "the story never names a thing before it's kept, and then it does" (
  seed: u32,
  picks: [u8; 12],
) {
  myth = myth_after(seed, picks)
  story = story_of(myth)
  expect named_in(told(verse_headed(story, "In the beginning"))).is_empty()
  for turn, kept in myth.sea.kept {
    [rising, outcome] = churnings_in(story)[turn].paragraphs else panic("a turn has two paragraphs")
    (catching, _) = plain_text(outcome).cut(':')
    earlier = myth.sea.kept[..turn]
    expect named_in("{plain_text(rising)} {catching}").all(thing => earlier.has(thing))
    expect named_in(plain_text(outcome)).filter(thing => not earlier.has(thing)) == [kept]
  }
}

test "what has been told is never changed" (seed: u32, picks: [u8; 12], cut: u8) {
  turn = Int(cut) % 12
  whole = story_of(myth_after(seed, picks))
  early = story_of(myth_after(seed, picks[..turn]), is_asking: true)
  asking = churnings_in(early)[turn]
  expect early.verses == whole.verses[..early.verses.size - 1] + [asking]
  expect asking.paragraphs == churnings_in(whole)[turn].paragraphs[..1]
}

test "the title follows the narrator's word for birds" {
  expect story_of(Myth(2)).title == "The Book of the Sky Foam"
  expect story_of(myth_after(2, [1])).title == "The Book of the Sky Fish"
  expect story_of(myth_after(7, [0; 12])).title == "The Book of the Birds"
}

test "a finished story names exactly the twelve things that were kept" (
  seed: u32,
  picks: [u8; 21],
) {
  for myth in [myth_after(seed, picks[..18]), myth_after(seed, picks)] {
    expect named_in(story_of(myth).text()) == myth.sea.kept.sorted_by(thing => Int(thing))
  }
}

fn people_after(choice_count: Int, is_asking: Bool = false) -> List<Verse> {
  myth = myth_after(7, List.filled(choice_count, u8(0)))
  verses_after(story_of(myth, is_asking: is_asking), "The last churning")
}

test "the people's verses stop at the need that's waiting" {
  asking = people_after(14, is_asking: true).map(verse => (verse.heading, verse.paragraphs.size))
  expect asking == [("The people", 1), ("How they cooked", 2), ("How they courted", 1)]
  expect headings(people_after(14)) == ["The people", "How they cooked"]
  expect people_after(12).is_empty()
}

test "the ending depends on whether the birds were kept" {
  expect story_of(myth_after(7, [0; 18]))
    .text()
    .ends_with(
      "flew an arrow of geese.\n\nAnd I, who had waited so long for the word, said it all day.\n"
    )
  expect story_of(myth_after(2, [1, 0, 0, 0, 0, 2, 0, 0, 0, 0, 0, 0, 0, 0, 0, 0, 0, 0]))
    .text()
    .ends_with(
      "swam a school of sky fish.\n\nYou may have another word for that. We never felt the need.\n"
    )
}

// Works out for itself how much each existing thing shares with each missing one in the paragraph.
fn expect_closest(paragraph: Paragraph, kept: [Thing]) {
  for span in paragraph {
    :coinage(coinage) = span else continue
    shares = (first_things + kept).map(other => {
      other.features.count(feature => coinage.thing.features.has(feature))
    })

    expect coinage.kin.map(kin => kin.features.size) == shares.sorted().reversed()[..2]

    // The words that are said name those two things, and no others.
    expect named_in(coinage.words) == named_in(coinage.kin.map(kin => kin.name).join(" "))
  }
}

test "every made-up name comes from the two things that shared most with it at that moment" (
  seed: u32,
  picks: [u8; 21],
) {
  myth = myth_after(seed, picks)
  (kept, story) = (myth.sea.kept, story_of(myth))
  for paragraph in verse_headed(story, "In the beginning").paragraphs {
    expect_closest(paragraph, [])
  }

  for turn, verse in churnings_in(story) {
    spans = verse.paragraphs[0] + verse.paragraphs[1]
    naming = spans.find(:kept_name(Narrator(myth.sea, gods_of(seed)).name(kept[turn])))
      else panic("every turn brings a name")
    expect_closest(spans[..naming], kept[..turn])
    expect_closest(spans[naming..], kept[..turn + 1])
  }

  for verse in verses_after(story, "The last churning") {
    // A grudge's verse begins with a name from an earlier turn, which grudges.tests looks at.
    paragraphs = if is_trouble(verse) { verse.paragraphs[1..] } else { verse.paragraphs[..] }
    for paragraph in paragraphs { expect_closest(paragraph, kept) }
  }
}

test "the story tells which thing met each need" {
  story = story_of(myth_after(7, [0; 18])).text()
  for deed in [
    "They cooked over the wind. They held",
    "They cooked the mushrooms. The first cook",
    "The lover came with the rivers. They were combed",
    "learned from the moths. It was to go round",
    "They rode on the wolves. They ran",
    "They steered by the grass. They went wherever",
  ] {
    expect story.contains(deed)
  }
}

fn story_text(code: Str) -> Text { story_of(myth_of(code)).text() }

test "the frogs don't rise under the name that the fish sank under" {
  story = story_text("16642-coqf7hgp0wiafqaihw")
  expect story.contains("Up came the singing rope churns, the sky god and the sea gods.")
  expect story.contains("Up came the swift rope gods, the singing sea gods and the churn foam.")
}

test "the snow isn't caught under the name that the moon sank under" {
  story = story_text("143-pk3ziwhnmsvepk3ziw")
  expect story.contains("The sky sea and the sea foam sank")
  expect story.contains(
    "Up came the singing pearl churns, the sea pearls and the falling sea foam."
  )
  expect story.contains("Ilvombe caught the falling sea foam.")
  expect story.contains("still wet: snow.")
}

test "the sea horse sinks with the sea horses" {
  story = story_text("220-4gi0hv8trs2m4gi0hv")
  expect story.contains("The weightless sea horse tried to keep up")
  expect story.contains("the sea horses went back to the bottom")
  expect story.contains("Up came the rope god, the weightless sea horse and")
}

test "the flowers may keep the name that they sank under, but the barley can't have it" {
  story = story_text("75-reojg4cnl957reojg4")
  expect story.contains("the curd grass sank") and story.contains("The curd grass stole from it")
  expect story.contains("You would have said the tall curd grass.")
}

test "the birds can still be sky fish after they've sunk" {
  story = story_text(sky_fish)
  expect story.starts_with("The Book of the Sky Fish\n")
  expect story.contains("over them swam a school of sky fish.")
}

test "the name that one thing was caught under may rise again as another" {
  story = story_of(myth_of("533395-73qxorsihcg9qcxsghri7"))
  third = told(verse_headed(story, "The third churning"))
  fourth = told(verse_headed(story, "The fourth churning"))
  expect third.contains("Meshuma caught the churn tortoises.") and third.contains(": trees.")
  expect fourth.contains("Haddani caught the churn tortoises.") and fourth.contains(": drums.")
}

test "the narrator says “For once” each time that the usual thing is used" {
  story = story_text("951138-bschip4egkvabhsagcp4k")
  [_, first, second] = story.split_text("For once, you would have been right.").list()
    else panic("it's said just twice")
  expect first.starts_with(" The lover came with the flowers.")
  expect second.starts_with(" The answer was learned from the birds.")
}

test "the example in README.md is told as it's quoted there" {
  expect told(verse_headed(story_of(myth_of(sky_fish)), "The first churning")).contains(
    "Up came the wandering sky foam, the sea gods and the nocturnal god foam. Pakkira caught the"
      + " sea gods. The wandering sky foam and the nocturnal god foam sank. It is no use asking for"
      + " them. Then I found a word under my tongue: fish."
  )
}
