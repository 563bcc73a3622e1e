// Turns a line of the script into what the narrator can say.
//
// A line never spells out a thing that can be created. It has a slot such as [birds], or
// [birds group] for one of the other forms. [left] and [right] are the gods.
import ../rules/lexicon { Lexicon }
import ../rules/likeness { likeness }
import ../rules/sea { Sea }
import ../rules/things { Feature, Thing, shared_features }
import ../rules/words { Form, say }
import ./gods { Gods }

// An existing thing that a missing one is like, and the features that they share.
pub data Kin { name: Text, features: List<Feature> }

// A made-up name, with what it stands for and why.
pub data Coinage { words: Text, thing: Thing, kin: List<Kin> }

pub type Span = prose(Text) | kept_name(Text) | coinage(Coinage)
pub type Paragraph = List<Span>
pub data Verse { heading: Text, paragraphs: List<Paragraph> }

pub type Narrator { pub readonly lexicon: Lexicon, pub readonly gods: Gods }

pub fn Narrator.new(sea: Sea, gods: Gods) -> Narrator {
  claim result.lexicon.sea == sea

  Narrator { lexicon: Lexicon(sea), gods }
}

// The narrator of the next turn, whose sea is `later`.
pub fn Narrator.next(self, later: Sea) -> Narrator {
  proved require later.follows(@lexicon.sea)
  claim result.lexicon.sea == later

  Narrator { lexicon: @lexicon.next(later), gods: @gods }
}

// Whether the narrator has the sea that there was after this many of its turns.
pub spec fn Narrator.is_at(self, sea: Sea, turn: Int) -> Bool {
  0 <= turn <= sea.kept.size and @lexicon.sea == sea.after_turns(turn)
}

pub fn Narrator.name(self, thing: Thing) -> Text { say(@lexicon, thing) }

pub fn Narrator.tell(self, line: Str) -> Paragraph {
  var spans = List<Span>(), rest = line
  loop {
    (prose, from_slot) = rest.cut('[')
    if not prose.is_empty() { spans.push(:prose(prose)) }
    (slot, after) = (from_slot else return spans).cut(']')
    spans.push(@fill(slot))
    rest = after else panic("a slot isn't closed in: {line}")
  }
}

fn Narrator.fill(self, slot: Str) -> Span {
  if slot == "left" { return :prose(@gods.left.name) }
  if slot == "right" { return :prose(@gods.right.name) }
  (subject, form_name) = slot.cut(' ')
  thing = Thing.from_name(subject) else panic("no thing is called {subject}")
  form = Form.from_name(form_name else "plain") else panic("no form fits {slot}")
  words = say(@lexicon, thing, form: form)
  if form is :moved | :sound or not thing.is_creatable() { return :prose(words) }
  if @lexicon.sea.has(thing) { return :kept_name(words) }
  :coinage(Coinage { ..@coin(thing), words })
}

pub fn Narrator.coin(self, missing: Thing) -> Coinage {
  like = likeness(@lexicon.sea, missing)
  kin = [like.nearest, like.next].map(other => Kin {
    name: @name(other),
    features: shared_features(missing, other),
  })

  Coinage { words: @name(missing), thing: missing, kin }
}

// The slot that stands for a thing, for lines that are put together as the myth goes on.
pub fn slot(thing: Thing) -> Text { "[{thing.name}]" }

// Gives "a, b and c", of two or more.
pub fn joined(items: [Text]) -> Text {
  items[..items.size - 1].join(", ") + " and " + items[items.size - 1]
}

pub fn capitalized(words: Str) -> Text { words[..1].upper_ascii() + words[1..] }

pub fn plain_text(paragraph: [Span]) -> Text {
  paragraph
    .map(span => match span {
      :prose(words) | :kept_name(words) => words
      :coinage(coinage) => coinage.words
    })
    .join("")
}
