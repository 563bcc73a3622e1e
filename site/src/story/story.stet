// The story of a myth. Each verse is told with the words that existed at its moment, so keeping a
// thing later never changes what has been said.
import ../rules/myth { Myth }
import ../rules/needs { Craft, Need }
import ../rules/sea { Sea }
import ../rules/things { Thing }
import ./customs
import ./gods { Gods, gods_of }
import ./lore { lore }
import ./narrator { Narrator, Paragraph, plain_text, slot }
import ./script

pub data Verse { heading: Text, paragraphs: List<Paragraph> }
pub data Story { title: Text, verses: List<Verse> }

const ordinals: List<Text> = [
  "first", "second", "third", "fourth", "fifth", "sixth",
  "seventh", "eighth", "ninth", "tenth", "eleventh", "last",
]

// The story so far. With `is_asking`, it goes on to set out the choice that comes next.
pub fn story_of(myth: Myth, is_asking: Bool = false) -> Story {
  gods = gods_of(myth.seed)
  var sea = Sea(myth.seed), narrator = Narrator(sea, gods)
  var verses: List<Verse> = [prologue(narrator, gods)]
  for turn, kept in myth.sea.kept {
    risen = sea.offer()
    var verse = rising_verse(narrator, turn, risen)
    if not sea.keep(kept) { panic("a myth keeps only what rose") }
    later = narrator.next(sea)
    verse.paragraphs.push(keeping(narrator, later, Int(myth.seed), turn, risen, kept))
    verses.push(verse)
    narrator = later
  }

  if myth.step() is :churning(turn) {
    if is_asking { verses.push(rising_verse(narrator, turn, sea.offer())) }
  } else {
    verses.append(people_verses(narrator, myth, myth.used.size + Int(is_asking)))
  }

  Story { title: "The Book of the {title_case(narrator.name(:birds))}", verses }
}

fn prologue(narrator: Narrator, gods: Gods) -> Verse {
  cast = " One was [left], {gods.left.epithet}. The other was [right], {gods.right.epithet}."
  paragraphs = [narrator.tell(script.opening + cast), narrator.tell(script.apology)]
  Verse { heading: "In the beginning", paragraphs }
}

fn rising_verse(narrator: Narrator, turn: Int, risen: [Thing]) -> Verse {
  line = "{script.churnings[turn]} Up came {listed(risen)}."
  Verse { heading: "The {ordinals[turn]} churning", paragraphs: [narrator.tell(line)] }
}

// The new word arrives in the middle of this paragraph, so it takes two narrators.
fn keeping(
  before: Narrator,
  after: Narrator,
  seed: Int,
  turn: Int,
  risen: [Thing],
  kept: Thing,
) -> Paragraph {
  god = if turn % 2 == 0 { "[left]" } else { "[right]" }
  naming = script.namings[(seed + turn) % script.namings.size]
  sinking = script.sinkings[(seed + turn) % script.sinkings.size]
  sunk = listed(risen.filter(thing => thing != kept))
  before.tell("{god} caught the {slot(kept)}. {capitalized(sunk)} {sinking} {naming} ")
    + after.tell("{slot(kept)}. {lore(kept)}")
}

// These tell of the first `need_count` needs.
fn people_verses(narrator: Narrator, myth: Myth, need_count: Int) -> List<Verse> {
  if need_count == 0 { return [] }
  var verses: List<Verse> = [
    Verse { heading: "The people", paragraphs: [narrator.tell(script.waking)] },
  ]
  for craft in Craft.all {
    needs = Need.all.filter(need => need.craft == craft and Int(need) < need_count)
    if needs.is_empty() { break }
    paragraphs = needs.map(need => narrator.tell(need_line(myth, need)))
    verses.push(Verse { heading: customs.heading(craft), paragraphs })
  }

  if myth.step() == :finished { verses.push(epilogue(narrator, myth.sea)) }
  verses
}

fn need_line(myth: Myth, need: Need) -> Text {
  used = myth.used_for(need) else return customs.wanting(need)
  "{customs.wanting(need)} {customs.retort(myth.sea, need, used)} {customs.custom(need, used)}"
}

fn epilogue(narrator: Narrator, sea: Sea) -> Verse {
  last_line = if sea.has(:birds) {
    script.last_line_with_birds
  } else {
    script.last_line_without_birds
  }

  Verse {
    heading: "Ever since",
    paragraphs: [narrator.tell(script.farewell), narrator.tell(last_line)],
  }
}

// What came of the latest choice, or none if there hasn't been one.
pub fn latest_news(myth: Myth, narrator: Narrator) -> Paragraph? {
  if myth.used.last() is some(used) {
    return narrator.tell(customs.custom(Need.all[myth.used.size - 1], used))
  }

  kept = try myth.sea.kept.last()
  narrator.tell("The {slot(kept)}. {lore(kept)}")
}

// Gives "the [sun], the [bees] and the [salt]".
fn listed(things: [Thing]) -> Text {
  names = things.map(thing => "the {slot(thing)}")
  names[..names.size - 1].join(", ") + " and " + names[names.size - 1]
}

fn capitalized(words: Str) -> Text { words[..1].upper_ascii() + words[1..] }

fn title_case(words: Str) -> Text { words.words().list().map(capitalized).join(" ") }

pub fn Story.text(self) -> Text {
  var blocks: List<Text> = [@title]
  for verse in @verses {
    blocks.push(verse.heading)
    blocks.append(verse.paragraphs.map(paragraph => plain_text(paragraph)))
  }

  blocks.join("\n\n") + "\n"
}
