// The verses of the churning, through which the narrator gains one word at a time.
import ../rules/myth { Myth }
import ../rules/things { Thing }
import ./gods { Gods, gods_in }
import ./lore { lore }
import ./narrator { Narrator, Paragraph, Verse, capitalized, joined, slot }
import ./script

// Tells of the beginning and of the first `turn_count` turns, the last of which may still be
// waiting for its choice. It also gives the narrator that they leave, who has every word so far.
pub fn turn_verses(myth: Myth, turn_count: Int) -> (List<Verse>, Narrator) {
  claim result.1.lexicon.sea == myth.sea

  // Each part is about what happened at its moment, and its narrator has the sea of that moment.
  claim before prologue(narrator) { narrator.lexicon.sea.kept.is_empty() }
  claim before rising_verse(narrator, turn, risen) {
    narrator.is_at(myth.sea, turn) and risen == narrator.lexicon.sea.offer()
  }

  claim before keeping(earlier, later, told, turn) {
    told == myth and earlier.is_at(myth.sea, turn) and later.is_at(myth.sea, turn + 1)
  }

  var narrator = Narrator(myth.sea.after_turns(0), gods_in(myth))
  var verses: List<Verse> = [prologue(narrator)]
  for turn in 0..myth.sea.kept.size {
    invariant narrator.lexicon.sea == myth.sea.after_turns(turn)

    var verse = rising_verse(narrator, turn, narrator.lexicon.sea.offer())
    later = narrator.next(myth.sea.after_turns(turn + 1))
    verse.paragraphs.push(keeping(narrator, later, myth, turn))
    verses.push(verse)
    narrator = later
  }

  if turn_count > myth.sea.kept.size {
    verses.push(rising_verse(narrator, myth.sea.kept.size, myth.sea.offer()))
  }

  (verses, narrator)
}

fn prologue(narrator: Narrator) -> Verse {
  Gods { left, right } = narrator.gods
  cast = " One was [left], {left.epithet}. The other was [right], {right.epithet}."
  paragraphs = [narrator.tell(script.opening + cast), narrator.tell(script.apology)]
  Verse { heading: "In the beginning", paragraphs }
}

fn rising_verse(narrator: Narrator, turn: Int, risen: [Thing]) -> Verse {
  line = "{script.churnings[turn]} Up came {listed(risen)}."
  Verse { heading: "The {script.ordinals[turn]} churning", paragraphs: [narrator.tell(line)] }
}

// The new word arrives in the middle of this paragraph, so it takes two narrators.
fn keeping(earlier: Narrator, later: Narrator, myth: Myth, turn: Int) -> Paragraph {
  god = if turn % 2 == 0 { "[left]" } else { "[right]" }
  naming = script.namings[(Int(myth.seed) + turn) % script.namings.size]
  sinking = script.sinkings[(Int(myth.seed) + turn) % script.sinkings.size]
  (kept, sunk) = (myth.sea.kept[turn], listed(myth.sea.sunk_at(turn)))
  earlier.tell("{god} caught the {slot(kept)}. {capitalized(sunk)} {sinking} {naming} ")
    + later.tell("{slot(kept)}. {lore(kept)}")
}

// Gives "the [sun], the [bees] and the [salt]".
fn listed(things: [Thing]) -> Text { joined(things.map(thing => "the {slot(thing)}")) }
