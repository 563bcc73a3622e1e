// The names that someone may give to the two gods, and the words that are barred to them.
import unicode
import ./things { Thing }
import ./words { is_narrators_noun, plural_noun, singular_noun }

// The narrator says these from the first verse on, so neither can be a creatable thing's.
pub type GodName = Text
  where 2 <= it.size <= 12
    and is_capitalized_word(it)
    and not names_a_creatable_thing(it.lower_ascii())

pub data GodNames { left: GodName, right: GodName } where left != right

// Whether a word in small letters is a creatable thing's noun, in the single or any plural.
fn names_a_creatable_thing(word: Str) -> Bool {
  is_narrators_noun(word) or is_unspoken_plural(word)
}

// These are ordinary English, though the narrator says "cattle", "fish" and "rain". They have to
// stay apart from the narrator's nouns, because older versions of the page took them. Moved into
// that list, they'd no longer count as `OnceAllowedName`s, and a myth saved with one would be lost.
fn is_unspoken_plural(word: Str) -> Bool {
  word is "cows" | "fishes" | "rains" | "snows" | "grasses" | "salts" | "lightnings" | "honeys"
    | "barleys"
}

// The plural of a noun, by the ordinary rules of English spelling.
spec fn plural_of(noun: Str) -> Text {
  if noun.strip_suffix("lf") is some(stem) { return stem + "lves" }
  if noun.ends_with("s") or noun.ends_with("sh") or noun.ends_with("ch") { return noun + "es" }
  noun + "s"
}

// Whatever a god is called, saying it doesn't give away a noun that a thing gets by being kept,
// even in a plural that the narrator doesn't use.
pub proof fn no_god_names_a_thing(name: GodName, thing: Thing) {
  require thing.is_creatable()
  claim name.lower_ascii() != singular_noun(thing)
  claim name.lower_ascii() != plural_noun(thing)
  claim name.lower_ascii() != plural_of(singular_noun(thing))

  spec plural = plural_of(singular_noun(thing))
  prove plural == plural_noun(thing) or is_unspoken_plural(plural) by { cases thing }
}

// Any name that an older version of the page took, when it refused only the narrator's own nouns.
// Nearly all of these are still allowed.
type OnceAllowedName = Text
  where 2 <= it.size <= 12 and is_capitalized_word(it) and not is_narrators_noun(it.lower_ascii())

// Two names that such a version may have saved, though one or both would be refused today.
pub data NowRefusedPair { left: OnceAllowedName, right: OnceAllowedName }
  where left != right
    and (names_a_creatable_thing(left.lower_ascii())
      or names_a_creatable_thing(right.lower_ascii()))

pub type Side = left | right
pub type Fault = not_letters | too_short | too_long | creatable | same
pub data Refusal { side: Side, fault: Fault }

fn is_capitalized_word(text: Str) -> Bool {
  text.bytes.first() is some('A'..='Z') and text.bytes[1..].all(byte => byte is 'a'..='z')
}

// Returns none unless both are written just as `read_names` would give them.
pub fn GodNames.from_written(left: Str, right: Str) -> GodNames? {
  claim every names: GodNames {
    if names.left == left and names.right == right { result == names }
  }

  if left == right { return none }
  GodNames { left: try GodName.of(left), right: try GodName.of(right) }
}

pub fn is_now_refused(left: Str, right: Str) -> Bool {
  claim every pair: NowRefusedPair {
    if pair.left == left and pair.right == right { result }
  }

  claim every names: GodNames {
    if names.left == left and names.right == right { not result }
  }

  left != right
    and OnceAllowedName.of(left) is not none
    and OnceAllowedName.of(right) is not none
    and GodNames.from_written(left, right) is none
}

spec fn will_do(word: Str) -> Bool {
  2 <= word.size <= 12
    and not names_a_creatable_thing(word)
    and every byte in word.bytes { 'a' <= byte <= 'z' }
}

// Reads the names as someone typed them, or fails with the first that won't do.
pub fn read_names(typed_left: Str, typed_right: Str) -> GodNames {
  spec left_word = unicode.trim(typed_left).lower_ascii()
  spec right_word = unicode.trim(typed_right).lower_ascii()
  claim never panics
  claim succeeds == (will_do(left_word) and will_do(right_word) and left_word != right_word)

  // Each god gets the letters that were typed for that god.
  claim if succeeds {
    result.left.lower_ascii() == left_word and result.right.lower_ascii() == right_word
  }

  left = read_name(typed_left, :left)
  right = read_name(typed_right, :right)
  if left == right { fail Refusal { side: :right, fault: :same } }
  GodNames { left, right }
}

fn read_name(typed: Str, side: Side) -> GodName {
  word = unicode.trim(typed).lower_ascii()
  if not word.bytes.all(byte => byte is 'a'..='z') { fail Refusal { side, fault: :not_letters } }
  if word.size < 2 { fail Refusal { side, fault: :too_short } }
  if word.size > 12 { fail Refusal { side, fault: :too_long } }
  if names_a_creatable_thing(word) { fail Refusal { side, fault: :creatable } }
  word[..1].upper_ascii() + word[1..]
}
