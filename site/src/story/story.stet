// The story of a myth. Each verse is told with the words that existed at its moment, so keeping a
// thing later never changes what has been said.
import ../rules/grudges { Grudge, Outcome, known_grudges, things_for }
import ../rules/myth { Myth }
import ../rules/needs { Craft, Need }
import ../rules/sea { Sea, choices_settle_a_sea }
import ../rules/things { Thing }
import ./customs
import ./gods { Gods, gods_in }
import ./lore { lore }
import ./narrator { Narrator, Paragraph, joined, plain_text, slot }
import ./offerings
import ./script
import ./troubles

pub data Verse { heading: Text, paragraphs: List<Paragraph> }
pub data Story { title: Text, verses: List<Verse> }

const ordinals: List<Text> = [
  "first", "second", "third", "fourth", "fifth", "sixth",
  "seventh", "eighth", "ninth", "tenth", "eleventh", "last",
]

// The story so far. With `is_asking`, it goes on to set out the choice that comes next.
pub fn story_of(myth: Myth, is_asking: Bool = false) -> Story {
  // Each part is about what happened at its moment, and its narrator has the sea of that moment.
  claim before prologue(narrator, _) { narrator.lexicon.sea.kept.is_empty() }
  claim before rising_verse(narrator, turn, risen) {
    is_at(narrator, myth, turn) and risen == narrator.lexicon.sea.offer()
  }

  claim before keeping(earlier, later, _, turn, risen, kept) {
    is_at(earlier, myth, turn)
      and is_at(later, myth, turn + 1)
      and risen == earlier.lexicon.sea.offer()
      and kept == myth.sea.kept[turn]
  }

  claim before people_verses(narrator, _, _) {
    narrator.lexicon.sea == myth.sea and myth.sea.kept.size == 12
  }

  // A jealous thing is spoken of as it was when it rose and as it is now, and exists in neither
  // sea.
  claim before grudge_verse(earlier, narrator, told, grudge) {
    told == myth
      and known_grudges(myth, is_asking: is_asking).has(grudge)
      and is_at(earlier, myth, earlier.lexicon.sea.kept.size)
      and earlier.lexicon.sea.offer().has(grudge.thing)
      and narrator.lexicon.sea == myth.sea
      and not earlier.lexicon.sea.has(grudge.thing)
      and not narrator.lexicon.sea.has(grudge.thing)
  }

  claim before closing_verse(narrator, grudges) {
    narrator.lexicon.sea == myth.sea
      and grudges == known_grudges(myth, is_asking: is_asking)
      and myth.offerings.size == 3
  }

  gods = gods_in(myth)
  var sea = Sea(myth.seed), narrator = Narrator(sea, gods)
  var verses: List<Verse> = [prologue(narrator, gods)]
  for turn, kept in myth.sea.kept {
    invariant sea == myth.sea.after_turns(turn) and narrator.lexicon.sea == sea

    risen = sea.offer()
    var verse = rising_verse(narrator, turn, risen)
    if not sea.keep(kept) { panic("a myth keeps only what rose") }
    proof choices_settle_a_sea(sea, myth.sea.after_turns(turn + 1))
    later = narrator.next(sea)
    verse.paragraphs.push(keeping(narrator, later, Int(myth.seed), turn, risen, kept))
    verses.push(verse)
    narrator = later
  }

  reached = myth.progress(is_asking)
  if reached.turns > myth.sea.kept.size {
    verses.push(rising_verse(narrator, myth.sea.kept.size, sea.offer()))
  }

  if reached.needs > 0 { verses.append(people_verses(narrator, myth, reached.needs)) }

  grudges = known_grudges(myth, is_asking: is_asking)
  for grudge in grudges {
    earlier = Narrator(myth.sea.after_turns(myth.sea.turn_of_sinking(grudge.thing)), gods)
    verses.push(grudge_verse(earlier, narrator, myth, grudge))
  }

  if myth.step() == :ended { verses.push(closing_verse(narrator, grudges)) }

  Story { title: "The Book of the {title_case(narrator.name(:birds))}", verses }
}

// Whether the narrator has the sea that there was after this many of the myth's turns.
spec fn is_at(narrator: Narrator, myth: Myth, turn: Int) -> Bool {
  0 <= turn <= myth.sea.kept.size and narrator.lexicon.sea == myth.sea.after_turns(turn)
}

fn prologue(narrator: Narrator, gods: Gods) -> Verse {
  cast = " One was [left], {gods.left.epithet}. The other was [right], {gods.right.epithet}."
  paragraphs = [narrator.tell(script.opening + cast), narrator.tell(script.apology)]
  Verse { heading: "In the beginning", paragraphs }
}

fn rising_verse(narrator: Narrator, turn: Int, risen: [Thing]) -> Verse {
  line = "{script.churnings[turn]} Up came {listed(risen)}."
  Verse { heading: "The {ordinals[turn]} churning", paragraphs: [narrator.tell(line)] }
}

// The new word arrives in the middle of this paragraph, so it takes two narrators.
fn keeping(
  before: Narrator,
  after: Narrator,
  seed: Int,
  turn: Int,
  risen: [Thing],
  kept: Thing,
) -> Paragraph {
  god = if turn % 2 == 0 { "[left]" } else { "[right]" }
  naming = script.namings[(seed + turn) % script.namings.size]
  sinking = script.sinkings[(seed + turn) % script.sinkings.size]
  sunk = listed(risen.filter(thing => thing != kept))
  before.tell("{god} caught the {slot(kept)}. {capitalized(sunk)} {sinking} {naming} ")
    + after.tell("{slot(kept)}. {lore(kept)}")
}

// These tell of the first `need_count` needs.
fn people_verses(narrator: Narrator, myth: Myth, need_count: Int) -> List<Verse> {
  var verses: List<Verse> = [
    Verse { heading: "The people", paragraphs: [narrator.tell(script.waking)] },
  ]
  for craft in Craft.all {
    needs = Need.all.filter(need => need.craft == craft and Int(need) < need_count)
    if needs.is_empty() { break }
    paragraphs = needs.map(need => narrator.tell(need_line(myth, need)))
    verses.push(Verse { heading: customs.heading(craft), paragraphs })
  }

  if myth.are_needs_met() { verses.push(epilogue(narrator, myth.sea)) }
  verses
}

fn need_line(myth: Myth, need: Need) -> Text {
  claim before customs.custom(told, thing) { told == need and myth.used.get(Int(need)) == thing }

  used = myth.used_for(need) else return customs.wanting(need)
  "{customs.wanting(need)} {customs.retort(myth.sea, need, used)} {customs.custom(need, used)}"
}

fn epilogue(narrator: Narrator, sea: Sea) -> Verse {
  last_line = if sea.has(:birds) {
    script.last_line_with_birds
  } else {
    script.last_line_without_birds
  }

  Verse {
    heading: "Ever since",
    paragraphs: [narrator.tell(script.farewell), narrator.tell(last_line)],
  }
}

// The name that a thing sank under is said, and explained, by the narrator who saw it rise.
fn grudge_verse(earlier: Narrator, narrator: Narrator, myth: Myth, grudge: Grudge) -> Verse {
  Grudge { craft, thing, .. } = grudge
  ordinal = ordinals[earlier.lexicon.sea.kept.size]
  is_renamed = narrator.name(thing) != earlier.name(thing)
  renaming = if is_renamed { ", and we now call it the {slot(thing)}" } else { "" }
  waking = narrator.tell("{troubles.stirring(craft)} It sank at the {ordinal} churning as the ")
    + earlier.tell(slot(thing))
    + narrator.tell("{renaming}. {troubles.complaint(craft)}")
  trouble = narrator.tell(troubles.trouble(thing, craft, things_for(myth, craft)))
  var paragraphs: List<Paragraph> = [waking, trouble]
  if offering_line(myth, grudge) is some(line) { paragraphs.push(narrator.tell(line)) }
  Verse { heading: troubles.heading(craft), paragraphs }
}

fn offering_line(myth: Myth, grudge: Grudge) -> Text? {
  claim before offerings.verdict(jealous, offered, told) {
    jealous == grudge.thing and grudge.offering == offered and grudge.outcome() == told
  }

  claim before offerings.legacy(craft, told, offered, _) {
    craft == grudge.craft and grudge.offering == offered and grudge.outcome() == told
  }

  offering = try grudge.offering
  outcome = try grudge.outcome()
  legacy = offerings.legacy(grudge.craft, outcome, offering, things_for(myth, grudge.craft))
  "{offerings.verdict(grudge.thing, offering, outcome)} {legacy}"
}

fn closing_verse(narrator: Narrator, grudges: [Grudge]) -> Verse {
  line = offerings.closings[grudges.count(grudge => grudge.outcome() == Outcome.feud)]
  Verse { heading: offerings.closing_heading, paragraphs: [narrator.tell(line)] }
}

// What came of the latest choice, or none if there hasn't been one.
pub fn latest_news(myth: Myth, narrator: Narrator) -> Paragraph? {
  claim before customs.custom(need, thing) { myth.used.get(Int(need)) == thing }

  if known_grudges(myth).last() is some(grudge) {
    return narrator.tell(try offering_line(myth, grudge))
  }

  if myth.used.last() is some(used) {
    return narrator.tell(customs.custom(Need.all[myth.used.size - 1], used))
  }

  kept = try myth.sea.kept.last()
  narrator.tell("The {slot(kept)}. {lore(kept)}")
}

// Gives "the [sun], the [bees] and the [salt]".
fn listed(things: [Thing]) -> Text { joined(things.map(thing => "the {slot(thing)}")) }

fn capitalized(words: Str) -> Text { words[..1].upper_ascii() + words[1..] }

fn title_case(words: Str) -> Text { words.words().list().map(capitalized).join(" ") }

pub fn Story.text(self) -> Text {
  var blocks: List<Text> = [@title]
  for verse in @verses {
    blocks.push(verse.heading)
    blocks.append(verse.paragraphs.map(paragraph => plain_text(paragraph)))
  }

  blocks.join("\n\n") + "\n"
}
