// A myth's code is the short text that's saved, and that goes in its link. It has the sea's number,
// any names that the gods were given, and a letter for each choice: "7-bq3" or "7.Tiamat.Apsu-bq3".
import ./god_names { GodNames, NowRefusedPair, is_now_refused }
import ./myth { Myth }
import ./sea { choices_settle_a_sea }
import ./things { Thing }

part proofs/codes

// Each thing is one character of a code.
const letters = "abcdefghijklmnopqrstuvwxyz0123456789"

spec fn spelling(choices: [Thing]) -> [u8] { choices.map(thing => letter_of(thing)) }

// Only creatable things are ever chosen, and those all have letters.
spec fn letter_of(thing: Thing) -> u8 { letters.bytes.get(Int(thing)) else '?' }

spec fn named_code_of(seed: u32, left: [u8], right: [u8], choices: [Thing]) -> [u8] {
  signed_decimal(seed) + "." + left + "." + right + "-" + spelling(choices)
}

pub spec fn code_of(seed: u32, names: GodNames?, choices: [Thing]) -> [u8] {
  given = names else return signed_decimal(seed) + "-" + spelling(choices)
  named_code_of(seed, given.left, given.right, choices)
}

spec fn is_code_of(code: [u8], myth: Myth) -> Bool {
  code == code_of(myth.seed, myth.names, myth.choices())
}

// Whether this version of the page, or an older one, would have saved the myth as this code. Gods
// whose names are now refused count as having their invented ones.
pub spec fn is_saved_as(code: [u8], myth: Myth) -> Bool {
  is_code_of(code, myth)
    or (myth.names is none and any pair: NowRefusedPair {
      code == named_code_of(myth.seed, pair.left, pair.right, myth.choices())
    })
}

pub fn to_code(myth: Myth) -> Text {
  claim is_code_of(result, myth)

  seed = myth.seed
  var code = if myth.names is some(names) {
    "{seed}.{names.left}.{names.right}-"
  } else {
    "{seed}-"
  }

  for thing in myth.choices() { code.push(letters[Int(thing)]) }
  code
}

// Reads the code in a link, and refuses any names that the form wouldn't take today.
pub fn from_link(code: Str) -> Myth? {
  // Every myth comes back from its code just as it was.
  claim every saved: Myth {
    if is_code_of(code, saved) { result == saved }
  }

  myth_from(try parts_of(code))
}

// Reads the saved code. Unlike a link, it goes on if its gods' names have been refused since.
pub fn from_saved(code: Str) -> Myth? {
  // No myth that was ever saved loses its sea or a choice.
  claim every saved: Myth {
    if is_saved_as(code, saved) { result == saved }
  }

  var parts = try parts_of(code)
  if parts.names is some((left, right)) and is_now_refused(left, right) { parts.names = none }
  myth_from(parts)
}

// A code that has been cut apart. Nothing has checked its names or its choices yet.
data Parts { seed: u32, names: (Str, Str)?, choices: Str }

fn parts_of(code: Str) -> Parts? {
  claim every saved: Myth {
    if is_code_of(code, saved) { result is some(parts) and are_parts_of(parts, saved) }
  }

  claim every saved: Myth {
    every pair: NowRefusedPair {
      if code == named_code_of(saved.seed, pair.left, pair.right, saved.choices()) {
        result is some(parts) and parts.spells(saved) and parts.has_names(pair.left, pair.right)
      }
    }
  }

  proof saved_names_come_apart(code)
  (heading, some(choices)) = code.cut('-') else return none
  (number, names) = heading.cut('.')
  seed = try u32.of(try number.to_int())
  (left, right) = (names else return Parts { seed, names: none, choices }).cut('.')
  Parts { seed, names: (left, try right), choices }
}

// Makes the choices again, so a code that was edited by hand can't break any rule.
fn myth_from(parts: Parts) -> Myth? {
  claim every saved: Myth {
    if are_parts_of(parts, saved) { result == saved }
  }

  var myth = if parts.names is some((left, right)) {
    Myth(parts.seed, names: try GodNames.from_written(left, right))
  } else {
    Myth(parts.seed)
  }

  for index, letter in parts.choices.bytes {
    invariant myth.choices().size == index
    invariant every saved: Myth {
      if are_parts_of(parts, saved) { leads_to(myth, saved) }
    }

    // In a real myth's code, each letter is a choice that can be made at that step.
    prove every saved: Myth {
      if are_parts_of(parts, saved) {
        letters.bytes.find(letter) == Int(saved.choices()[index])
          and myth.options().has(saved.choices()[index])
      }
    } by {
      next_choice_is_an_option(myth, saved)
      letter_reads_back(saved.choices()[index])
    }

    thing = try Thing.all.get(try letters.bytes.find(letter))
    if not myth.choose(thing) { return none }
  }

  prove every saved: Myth {
    if are_parts_of(parts, saved) { myth == saved }
  } by {
    choices_settle_a_myth(myth, saved)
  }

  myth
}
