// One whole myth: twelve things kept from a sea, and then six of them put to use. Whoever goes on
// offers three more to what sank.
import ./god_names { GodNames, OutdatedNames, are_outdated }
import ./needs { Craft, Need }
import ./sea { Sea, choices_settle_a_sea }
import ./things { Thing, has_no_repeats }

part proofs/myth

pub type Step = churning(turn: Int) | living(Need) | appeasing(Craft) | ended

// `used` has the thing that met each need so far, in the order of the needs, and `offerings`
// has what was offered for each craft, in the order of the crafts. `names` is none while the gods
// have their invented ones.
pub type Myth {
  pub readonly seed: u32,
  pub readonly names: GodNames? = none,
  pub readonly sea: Sea,
  pub readonly used: List<Thing> = [],
  pub readonly offerings: List<Thing> = [],
}
  // The people use only what was kept, and so never anything that sank.
  claim every thing in @used { @sea.kept.has(thing) and not @sea.sunk.has(thing) }
  // Only what was kept is offered up.
  claim every thing in @offerings { @sea.kept.has(thing) and not @sea.sunk.has(thing) }
  // The seed is that of the sea, so only the names and choices have to be saved beside it.
  claim @sea.after_turns(0) == Sea(@seed)
  // No thing serves twice.
  claim has_no_repeats(@used) and has_no_repeats(@offerings)
  claim every thing in @offerings { not @used.has(thing) }
  // There are six needs, and none is met until the churning is over.
  claim @used.size <= 6 and (@used.is_empty() or @sea.kept.size == 12)
  // There are three offerings, and none is made until the needs are met.
  claim @offerings.size <= 3 and (@offerings.is_empty() or @used.size == 6)
  // A choice is forever.
  claim every method {
    @seed == old @seed
      and @sea.kept.starts_with(old @sea.kept)
      and @used.starts_with(old @used)
      and @offerings.starts_with(old @offerings)
  }
  // No choice changes the gods' names. Only a myth that's just beginning can be given others.
  claim every method { @names == old @names }

pub fn Myth.new(seed: u32, names: GodNames? = none) -> Myth {
  claim result.seed == seed and result.names == names and result.choices().is_empty()

  Myth { seed, names, sea: Sea(seed) }
}

pub fn Myth.step(self) -> Step {
  claim match result {
    :churning(turn) => turn == @sea.kept.size and turn < 12
    :living(need) => @sea.kept.size == 12 and Int(need) == @used.size
    :appeasing(craft) => @sea.kept.size == 12 and @used.size == 6 and Int(craft) == @offerings.size
    :ended => @sea.kept.size == 12 and @used.size == 6 and @offerings.size == 3
  }

  if not @sea.offer().is_empty() { return :churning(@sea.kept.size) }
  if Need.all.get(@used.size) is some(need) { return :living(need) }
  :appeasing(Craft.all.get(@offerings.size) else return :ended)
}

pub fn Myth.are_needs_met(self) -> Bool { @used.size == Need.all.size }

// A myth may stop before the first offering, but not between two.
pub fn Myth.is_finished(self) -> Bool {
  claim result == (@choices().size == 18 or @choices().size == 21)

  @step() is :appeasing(:cooking) | :ended
}

// What can be chosen at this step. No thing serves twice.
pub fn Myth.options(self) -> List<Thing> {
  claim every thing in result {
    not @sea.sunk.has(thing) and not @used.has(thing) and not @offerings.has(thing)
  }

  claim if @sea.kept.size < 12 { result == @sea.offer() and result.size == 3 }

  // The people may choose anything that was kept and hasn't served yet.
  claim if @sea.kept.size == 12 and @offerings.size < 3 {
    every thing: Thing {
      result.has(thing)
        == (@sea.kept.has(thing) and not @used.has(thing) and not @offerings.has(thing))
    }
  }

  // Nobody is ever left with nothing to choose, until the last offering has been made.
  claim result.is_empty() == (@offerings.size == 3)

  served = @used + @offerings
  prove if @sea.kept.all(thing => served.has(thing)) { @sea.kept.size <= served.size } by {
    pigeonhole(@sea.kept, thing => thing, served)
  }

  match @step() {
    :churning(_) => @sea.offer()
    :living(_) | :appeasing(_) => @sea.kept.filter(thing => not served.has(thing))
    :ended => []
  }
}

// Returns false if the thing isn't one of the options.
pub fn Myth.choose(edit self, thing: Thing) -> Bool {
  claim result == (old @options()).has(thing)
  claim if result { @choices() == old @choices() + [thing] } else { identical(self, old self) }
  claim every gone in old @sea.sunk { @sea.sunk.has(gone) }

  // What's used or offered still exists, and what has sunk can't be bought back.
  claim if old @sea.kept.size == 12 { @sea == old @sea }

  if not @options().has(thing) { return false }
  if @step() is :churning(_) { return @sea.keep(thing) }
  if @are_needs_met() { @offerings.push(thing) } else { @used.push(thing) }
  true
}

// Every choice so far, in order.
pub fn Myth.choices(self) -> List<Thing> { @sea.kept + @used + @offerings }

pub fn Myth.used_for(self, need: Need) -> Thing? {
  claim (result is none) == (Int(need) >= @used.size)
  claim if result is some(thing) { thing == @used[Int(need)] and @sea.kept.has(thing) }

  @used.get(Int(need))
}

pub fn Myth.offering_for(self, craft: Craft) -> Thing? {
  claim (result is none) == (Int(craft) >= @offerings.size)
  claim if result is some(thing) { thing == @offerings[Int(craft)] and @sea.kept.has(thing) }

  @offerings.get(Int(craft))
}

// Each thing is one character of a code.
const letters = "abcdefghijklmnopqrstuvwxyz0123456789"

spec fn spelling(choices: [Thing]) -> [u8] { choices.map(thing => letter_of(thing)) }

// Only creatable things are ever chosen, and those all have letters.
spec fn letter_of(thing: Thing) -> u8 { letters.bytes.get(Int(thing)) else '?' }

spec fn heading_of(seed: u32, names: GodNames?) -> [u8] {
  given = names else return signed_decimal(seed)
  signed_decimal(seed) + "." + given.left + "." + given.right
}

pub spec fn code_of(seed: u32, names: GodNames?, choices: [Thing]) -> [u8] {
  heading_of(seed, names) + "-" + spelling(choices)
}

pub spec fn is_code_of(code: [u8], myth: Myth) -> Bool {
  code == code_of(myth.seed, myth.names, myth.choices())
}

spec fn outdated_code_of(myth: Myth, names: OutdatedNames) -> [u8] {
  signed_decimal(myth.seed) + "." + names.left + "." + names.right + "-" + spelling(myth.choices())
}

// Whether this version of the page, or an older one, would have saved the myth as this code. Gods
// whose names are outdated count as having their invented ones.
pub spec fn is_saved_as(code: [u8], myth: Myth) -> Bool {
  is_code_of(code, myth)
    or (myth.names is none and any names: OutdatedNames { code == outdated_code_of(myth, names) })
}

// The myth as a short text, such as "7-bq3" or "7.Tiamat.Apsu-bq3", for saving and for links.
pub fn Myth.code(self) -> Text {
  claim is_code_of(result, self)

  var code = if @names is some(names) { "{@seed}.{names.left}.{names.right}-" } else { "{@seed}-" }
  for thing in @choices() { code.push(letters[Int(thing)]) }
  code
}

// Makes the code's choices again, so a code that was edited by hand can't break any rule.
pub fn from_code(code: Str) -> Myth? {
  // Every myth comes back from its code just as it was.
  claim every saved: Myth {
    if is_code_of(code, saved) { result == saved }
  }

  prove every saved: Myth {
    if is_code_of(code, saved) {
      code.cut('-').0 == heading_of(saved.seed, saved.names)
        and code.cut('-').1 is some(rest)
        and rest == spelling(saved.choices())
    }
  } by {
    heading_comes_apart(saved.seed, saved.names)
  }

  (heading, some(choices)) = code.cut('-') else return none
  var myth = try from_heading(heading)
  for index, letter in choices.bytes {
    invariant myth.choices().size == index
    invariant every saved: Myth {
      if is_code_of(code, saved) { leads_to(myth, saved) }
    }

    // In a real myth's code, each letter is a choice that can be made at that step.
    prove every saved: Myth {
      if is_code_of(code, saved) {
        letters.bytes.find(letter) == Int(saved.choices()[index])
          and myth.options().has(saved.choices()[index])
      }
    } by {
      next_choice_is_an_option(myth, saved)
      letter_reads_back(saved.choices()[index])
    }

    thing = try Thing.all.get(try letters.bytes.find(letter))
    if not myth.choose(thing) { return none }
  }

  prove every saved: Myth {
    if is_code_of(code, saved) { myth == saved }
  } by {
    choices_settle_a_myth(myth, saved)
  }

  myth
}

// Reads the saved myth. Unlike a link, it goes on if its gods' names have been refused since.
pub fn from_saved(code: Str) -> Myth? {
  // No myth that was ever saved loses its sea or a choice.
  claim every saved: Myth {
    if is_saved_as(code, saved) { result == saved }
  }

  from_code(without_outdated_names(code) else code)
}

// Returns none if the code has no such names.
fn without_outdated_names(code: Str) -> Text? {
  claim every saved: Myth {
    if is_code_of(code, saved) { result is none }
  }

  claim every saved: Myth {
    every outdated: OutdatedNames {
      if code == outdated_code_of(saved, outdated) {
        result is some(mended) and mended == code_of(saved.seed, none, saved.choices())
      }
    }
  }

  prove every saved: Myth {
    if is_code_of(code, saved) {
      if saved.names is some(given) {
        has_parts(code, saved, given.left, given.right)
      } else {
        not code.cut('-').0.has('.')
      }
    }
  } by {
    heading_comes_apart(saved.seed, saved.names)
  }

  prove every saved: Myth {
    every outdated: OutdatedNames {
      if code == outdated_code_of(saved, outdated) {
        has_parts(code, saved, outdated.left, outdated.right)
      }
    }
  } by {
    outdated_code_comes_apart(saved, outdated)
  }

  (heading, choices) = code.cut('-')
  (number, names) = heading.cut('.')
  (left, right) = (try names).cut('.')
  if are_outdated(left, try right) { "{number}-{try choices}" } else { none }
}

// The myth before its first choice, from the part of a code that comes before the dash.
fn from_heading(heading: Str) -> Myth? {
  claim if result is some(myth) { myth.choices().is_empty() }
  claim every saved: Myth {
    if heading == heading_of(saved.seed, saved.names) {
      result is some(myth) and myth.seed == saved.seed and myth.names == saved.names
    }
  }

  prove every saved: Myth {
    if heading == heading_of(saved.seed, saved.names) {
      heading.cut('.').0.to_int() == Int(saved.seed)
        and if saved.names is some(given) {
          heading.cut('.').1 is some(rest)
            and rest.cut('.').0 == given.left
            and rest.cut('.').1 == given.right
        } else {
          heading.cut('.').1 is none
        }
    }
  } by {
    heading_comes_apart(saved.seed, saved.names)
  }

  (number, names) = heading.cut('.')
  seed = try u32.of(try number.to_int())
  (left, right) = (names else return Myth(seed)).cut('.')
  Myth(seed, names: try GodNames.from_written(left, try right))
}
