// The three changes that can be made to the saved myth. `saved` is the newest code, which another
// tab may have written since this one last heard.
import ./codes { code_of, from_saved, is_saved_as, to_code }
import ./god_names { GodNames }
import ./myth { Myth }
import ./things { Thing }

// Saves a choice that was made in the myth that this tab has `shown`. Returns false if the thing
// isn't an option, or if another tab has moved on.
pub fn save_choice(edit saved: Text, shown: Myth, thing: Thing) -> Bool {
  claim saved
    == if result { code_of(shown.seed, shown.names, shown.choices() + [thing]) } else { old saved }

  // No myth is saved over but the one in which the choice was made.
  claim every was: Myth {
    if is_saved_as(old saved, was) { result == (was == shown and shown.options().has(thing)) }
  }

  // The first choice of all can be saved too.
  claim if from_saved(old saved) is none { result == shown.options().has(thing) }

  if from_saved(saved) is some(newest) and newest != shown { return false }
  var next = copy shown
  if not next.choose(thing) { return false }
  saved = to_code(next)
  true
}

// Saves the sea that this tab has `shown`, with other names for its gods. Returns false if
// something has been kept, or if another tab has moved on.
pub fn save_names(edit saved: Text, shown: Myth, names: GodNames?) -> Bool {
  claim saved == if result { code_of(shown.seed, names, []) } else { old saved }
  claim every was: Myth {
    if is_saved_as(old saved, was) { result == (was == shown and was.sea.kept.is_empty()) }
  }

  // Naming never takes back a choice, or swaps the saved sea for another.
  claim every was: Myth {
    if is_saved_as(old saved, was) {
      if result {
        saved == code_of(was.seed, names, was.choices())
      } else {
        is_saved_as(saved, was)
      }
    }
  }

  // The very first sea is saved with its names.
  claim if from_saved(old saved) is none { result == shown.sea.kept.is_empty() }

  if not shown.choices().is_empty() { return false }
  if from_saved(saved) is some(newest) and newest != shown { return false }
  saved = to_code(Myth(shown.seed, names: names))
  true
}

// Saves a new sea, unless that would lose a choice or names that nobody has agreed to lose.
// `given_up` is the myth that someone was asked about, and let sink.
pub fn save_new_sea(edit saved: Text, seed: u32, given_up: Myth?) -> Bool {
  claim saved == if result { code_of(seed, none, []) } else { old saved }
  claim every was: Myth {
    if is_saved_as(old saved, was) {
      result == ((was.choices().is_empty() and was.names is none) or given_up == was)
    }
  }

  // Whatever someone has put into the saved myth is still there, unless they gave it up.
  claim every was: Myth {
    if is_saved_as(old saved, was) and was != Myth(was.seed) and given_up != was {
      saved == old saved
    }
  }

  claim if from_saved(old saved) is none { result }

  if from_saved(saved) is some(newest) and given_up != newest {
    if not newest.choices().is_empty() or newest.names is not none { return false }
  }

  saved = to_code(Myth(seed))
  true
}
