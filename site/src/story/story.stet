// The story of a myth. Each verse is told with the words that existed at its moment, so keeping a
// thing later never changes what has been said.
import ../rules/grudges { known_grudges }
import ../rules/myth { Myth }
import ../rules/needs { Need }
import ./customs
import ./grudge_verses { grudge_verses, offering_line }
import ./lore { lore }
import ./narrator { Narrator, Paragraph, Verse, capitalized, plain_text, slot }
import ./need_verses { need_verses }
import ./turn_verses { turn_verses }

pub data Story { title: Text, verses: List<Verse> }

// The story so far. With `is_asking`, it goes on to set out the choice that comes next.
pub fn story_of(myth: Myth, is_asking: Bool = false) -> Story {
  // Each part tells of this very myth, and the people come only once the churning is over.
  claim before turn_verses(told, _) { told == myth }
  claim before need_verses(narrator, told, _) {
    told == myth and narrator.lexicon.sea == myth.sea and myth.sea.kept.size == 12
  }

  claim before grudge_verses(_, told, asking) { told == myth and asking == is_asking }

  reached = myth.progress(is_asking)
  var (verses, narrator) = turn_verses(myth, reached.turns)
  if reached.needs > 0 { verses.append(need_verses(narrator, myth, reached.needs)) }
  verses.append(grudge_verses(narrator, myth, is_asking))
  Story { title: "The Book of the {title_case(narrator.name(:birds))}", verses }
}

// What came of the latest choice, or none if there hasn't been one.
pub fn latest_news(myth: Myth, narrator: Narrator) -> Paragraph? {
  claim before customs.custom(need, thing) { myth.used.get(Int(need)) == thing }

  if known_grudges(myth).last() is some(grudge) {
    return narrator.tell(try offering_line(myth, grudge))
  }

  if myth.used.last() is some(used) {
    return narrator.tell(customs.custom(Need.all[myth.used.size - 1], used))
  }

  kept = try myth.sea.kept.last()
  narrator.tell("The {slot(kept)}. {lore(kept)}")
}

fn title_case(words: Str) -> Text { words.words().list().map(capitalized).join(" ") }

pub fn Story.text(self) -> Text {
  var blocks: List<Text> = [@title]
  for verse in @verses {
    blocks.push(verse.heading)
    blocks.append(verse.paragraphs.map(paragraph => plain_text(paragraph)))
  }

  blocks.join("\n\n") + "\n"
}
