// The verses that follow "Ever since", in which what sank troubles the people.
import ../rules/grudges { Grudge, Outcome, known_grudges, things_for }
import ../rules/myth { Myth }
import ./narrator { Narrator, Paragraph, Verse, slot }
import ./offerings
import ./script
import ./troubles

// Tells of each grudge that has come to light, and closes the story after the third offering.
pub fn grudge_verses(narrator: Narrator, myth: Myth, is_asking: Bool) -> List<Verse> {
  proved require narrator.lexicon.sea == myth.sea

  // A jealous thing is spoken of as it was when it rose and as it is now, and exists in neither
  // sea.
  claim before grudge_verse(earlier, now, told, grudge) {
    told == myth
      and known_grudges(myth, is_asking: is_asking).has(grudge)
      and earlier.is_at(myth.sea, earlier.lexicon.sea.kept.size)
      and earlier.lexicon.sea.offer().has(grudge.thing)
      and now.lexicon.sea == myth.sea
      and not earlier.lexicon.sea.has(grudge.thing)
      and not now.lexicon.sea.has(grudge.thing)
  }

  claim before closing_verse(now, grudges) {
    now.lexicon.sea == myth.sea
      and grudges == known_grudges(myth, is_asking: is_asking)
      and myth.offerings.size == 3
  }

  grudges = known_grudges(myth, is_asking: is_asking)
  var verses = List<Verse>()
  for grudge in grudges {
    earlier = Narrator(myth.sea.after_turns(myth.sea.turn_of_sinking(grudge.thing)), narrator.gods)
    verses.push(grudge_verse(earlier, narrator, myth, grudge))
  }

  if myth.step() == :ended { verses.push(closing_verse(narrator, grudges)) }
  verses
}

// The name that a thing sank under is said, and explained, by the narrator who saw it rise.
fn grudge_verse(earlier: Narrator, now: Narrator, myth: Myth, grudge: Grudge) -> Verse {
  Grudge { craft, thing, .. } = grudge
  ordinal = script.ordinals[earlier.lexicon.sea.kept.size]
  is_renamed = now.name(thing) != earlier.name(thing)
  renaming = if is_renamed { ", and we now call it the {slot(thing)}" } else { "" }
  waking = now.tell("{troubles.stirring(craft)} It sank at the {ordinal} churning as the ")
    + earlier.tell(slot(thing))
    + now.tell("{renaming}. {troubles.complaint(craft)}")
  trouble = now.tell(troubles.trouble(thing, craft, things_for(myth, craft)))
  var paragraphs: List<Paragraph> = [waking, trouble]
  if offering_line(myth, grudge) is some(line) { paragraphs.push(now.tell(line)) }
  Verse { heading: troubles.heading(craft), paragraphs }
}

pub fn offering_line(myth: Myth, grudge: Grudge) -> Text? {
  claim before offerings.verdict(jealous, offered, told) {
    jealous == grudge.thing and grudge.offering == offered and grudge.outcome() == told
  }

  claim before offerings.legacy(craft, told, offered, _) {
    craft == grudge.craft and grudge.offering == offered and grudge.outcome() == told
  }

  offering = try grudge.offering
  outcome = try grudge.outcome()
  legacy = offerings.legacy(grudge.craft, outcome, offering, things_for(myth, grudge.craft))
  "{offerings.verdict(grudge.thing, offering, outcome)} {legacy}"
}

fn closing_verse(now: Narrator, grudges: [Grudge]) -> Verse {
  line = offerings.closings[grudges.count(grudge => grudge.outcome() == Outcome.feud)]
  Verse { heading: offerings.closing_heading, paragraphs: [now.tell(line)] }
}
