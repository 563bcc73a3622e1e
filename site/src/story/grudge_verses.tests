import ../rules/codes { to_code }
import ../rules/grudges { jealous_things }
import ../rules/myth { myth_after, myth_of }
import ../samples { needs_met, one_need_left, sky_fish }
import ./narrator { plain_text }
import ./offerings { closings }
import ./reading { churnings_in, coinages, headings, told, troubles_in, verse_headed, verses_after }
import ./story { story_of }

fn later_verses(code: Str, is_asking: Bool = false) -> List<Verse> {
  verses_after(story_of(myth_of(code), is_asking: is_asking), "Ever since")
}

test "no trouble is told until it's asked for" {
  expect later_verses(needs_met).is_empty()
  expect later_verses(needs_met, is_asking: true).size == 1
  expect later_verses("{needs_met}6").size == 1
  expect later_verses("{needs_met}6", is_asking: true).size == 2
  expect headings(verses_after(story_of(myth_of(one_need_left), is_asking: true), "The people"))
    == ["How they cooked", "How they courted", "How they traveled"]
}

test "a verse says when its thing sank, under what name, and what it's called now" {
  [cooking, courting, travel, ..] =
    later_verses("{needs_met}6hb").map(told) else panic("there are three troubles")
  expect cooking.contains(
    "sank at the first churning as the singing rope gods, and we now call it the frog tigers."
  )
  expect cooking.contains("the frog tigers prowled round and round beneath the cattle")
  expect cooking.contains("dragged the bees nearer the edge. The cooks")
  expect courting.contains(
    "sank at the last churning as the sky fish, and we now call it the bee fish."
  )
  expect courting.contains("took the moths and the serpents")
  expect travel.contains(
    "sank at the ninth churning as the curd tigers, and we now call it the moth mushrooms."
  )
  expect travel.contains("near the mushrooms without weeping, or near the frogs")
}

test "a thing that's still called what it sank as gets no second name" {
  cooking =
    verse_headed(story_of(myth_of("16642-coqf7hgp0wiafqaihwpgo")), "What troubled their cooking")
  expect told(cooking).contains("churning as the churn trees. “")
  expect coinages(cooking.paragraphs[0]).size == 1
}

test "the name that a thing sank under is explained just as it was when it rose" (
  seed: u32,
  picks: [u8; 21],
) {
  myth = myth_after(seed, picks)
  story = story_of(myth)
  for index, thing in jealous_things(myth) {
    trouble = troubles_in(story)[index]
    names = coinages(trouble.paragraphs[0])
    rising = churnings_in(story).first_where(verse => {
      coinages(verse.paragraphs[0]).reversed()[..3].any(card => card.thing == thing)
    }) else panic("everything rises")

    expect coinages(rising.paragraphs[0]).reversed()[..3].has(names[0])
    expect told(trouble).contains("sank at the{rising.heading[3..]} as")

    present = coinages(trouble.paragraphs[1])[0]
    expect names[1..] == if present.words == names[0].words { [] } else { [present] }
  }
}

test "going on only ever adds to the story" (seed: u32, picks: [u8; 21]) {
  var story = story_of(myth_after(seed, picks[..18])).text()
  for count in 18..=21 {
    for is_asking in [false, true] {
      longer = story_of(myth_after(seed, picks[..count]), is_asking: is_asking).text()
      expect longer.starts_with(story)
      story = longer
    }
  }
}

// What each offering's paragraph says before it comes to the festival, taboo or curse.
fn verdicts(code: Str) -> List<Text> {
  troubles_in(story_of(myth_of(code)))
    .map(verse => plain_text(verse.paragraphs[2]).split('.').list()[..2].join("."))
}

fn closing(code: Str) -> Text {
  verse = verse_headed(story_of(myth_of(code)), "How they live with the sea")
  told(verse).replace("the sea", "the [sea]").replace("the curd", "the [curd]")
}

test "a peace, a truce and a feud each give the features that were shared" {
  code = "{needs_met}6hb"
  expect verdicts(code) == [
    "They offered the tigers to the frog tigers. Both were fierce, shaggy, walking, sharp and living, and so there was a peace",
    "They offered the lightning to the bee fish. Both were high and swift, and so there was a truce",
    "They offered the fish to the moth mushrooms. Both were living, but that was all, and so there was a feud",
  ]
  [cooking, courting, travel, _] = later_verses(code).map(told) else panic("there are four verses")
  expect cooking.contains(
    "festival, when they cook the bees over the cattle on the shore, and send out the first helping with the tigers."
  )
  expect courting.contains(
    "taboo to give the moths, or to answer like the serpents, within sight of the lightning."
  )
  expect travel.contains(
    "rides on the mushrooms and steers by the frogs arrives, after great hardship, back at the fish."
  )
  expect closing(code) == closings[1] and closings[1].contains("one is not")
}

test "exactly three shared features make a peace" {
  code = "{sky_fish}hsb"
  expect verdicts(code).map(verdict => Text(verdict.cut_text(". ").1 else "")) == [
    "Both were high, long and shining, and so there was a peace",
    "Both were painted, red and living, and so there was a peace",
    "Both were nourishing, countless and living, and so there was a peace",
  ]
  expect closing(code) == closings[0]
    and closings[0].contains("nothing down there wishes them harm")
}

test "one shared feature, or none, makes a feud" {
  code = "8-ohejwmug0s53ohejwmsug"
  expect verdicts(code).map(verdict => Text(verdict.cut_text(". ").1 else "")) == [
    "The two had nothing in common, and so there was a feud",
    "Both were round, but that was all, and so there was a feud",
    "The two had nothing in common, and so there was a feud",
  ]
  expect closing(code) == closings[3] and closings[3].contains("three things lie awake")
}

test "two feuds have a closing verse of their own" {
  code = "16642-coqf7hgp0wiafqaihwpgo"
  expect verdicts(code).map(verdict => Text(verdict.cut_last(' ').1 else ""))
    == ["feud", "peace", "feud"]
  expect closing(code) == closings[2] and closings[2].contains("two enemies")
}

test "a verse has the one word that its shared features call for, and not before the offering" (
  seed: u32,
  picks: [u8; 21],
) {
  myth = myth_after(seed, picks)
  for index, thing in jealous_things(myth) {
    shared = myth.offerings[index].features.count(feature => thing.features.has(feature))
    expected = if shared >= 3 { Outcome.peace } else if shared == 2 { :truce } else { :feud }
    verse = told(later_verses(to_code(myth))[index])
    expect Outcome.all.filter(outcome => verse.contains(outcome.name)) == [expected]

    asking = later_verses(to_code(myth_after(seed, picks[..18 + index])), is_asking: true)
    expect asking.size == index + 1 and asking[index].paragraphs.size == 2
    expect not Outcome.all.any(outcome => told(asking[index]).contains(outcome.name))
  }
}
