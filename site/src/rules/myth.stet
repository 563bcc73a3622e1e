// One whole myth: twelve things kept from a sea, and then six of them put to use.
import ./needs { Need }
import ./sea { Sea, choices_settle_a_sea }
import ./things { Thing, has_no_repeats }

part proofs/myth

pub type Step = churning(turn: Int) | living(Need) | finished

// `used` has the thing that met each need so far, in the order of the needs.
pub type Myth { pub readonly seed: u32, pub readonly sea: Sea, pub readonly used: List<Thing> = [] }
  // The people use only what was kept, and so never anything that sank.
  claim every thing in @used { @sea.kept.has(thing) and not @sea.sunk.has(thing) }
  // The seed is that of the sea, so the choices are all that has to be saved beside it.
  claim @sea.after_turns(0) == Sea(@seed)
  // No thing serves twice.
  claim has_no_repeats(@used)
  // There are six needs, and none is met until the churning is over.
  claim @used.size <= 6 and (@used.is_empty() or @sea.kept.size == 12)
  // A choice is forever.
  claim every method {
    @seed == old @seed and @sea.kept.starts_with(old @sea.kept) and @used.starts_with(old @used)
  }

pub fn Myth.new(seed: u32) -> Myth {
  claim result.seed == seed and result.choices().is_empty()

  Myth { seed, sea: Sea(seed) }
}

pub fn Myth.step(self) -> Step {
  claim match result {
    :churning(turn) => turn == @sea.kept.size and turn < 12
    :living(need) => @sea.kept.size == 12 and Int(need) == @used.size
    :finished => @sea.kept.size == 12 and @used.size == 6
  }

  if not @sea.offer().is_empty() { return :churning(@sea.kept.size) }
  :living(Need.all.get(@used.size) else return :finished)
}

// What can be chosen at this step. No thing serves two needs.
pub fn Myth.options(self) -> List<Thing> {
  claim every thing in result { not @sea.sunk.has(thing) and not @used.has(thing) }
  claim if @sea.kept.size < 12 { result == @sea.offer() and result.size == 3 }

  // The people may choose anything that was kept and hasn't served yet.
  claim if @sea.kept.size == 12 and @used.size < 6 {
    every thing: Thing {
      result.has(thing) == (@sea.kept.has(thing) and not @used.has(thing))
    }
  }

  // Nobody is ever left with nothing to choose, until the myth is finished.
  claim result.is_empty() == (@used.size == 6)

  prove if @sea.kept.all(thing => @used.has(thing)) { @sea.kept.size <= @used.size } by {
    pigeonhole(@sea.kept, thing => thing, @used)
  }

  match @step() {
    :churning(_) => @sea.offer()
    :living(_) => @sea.kept.filter(thing => not @used.has(thing))
    :finished => []
  }
}

// Returns false if the thing isn't one of the options.
pub fn Myth.choose(edit self, thing: Thing) -> Bool {
  claim result == (old @options()).has(thing)
  claim if result { @choices() == old @choices() + [thing] } else { identical(self, old self) }
  claim every gone in old @sea.sunk { @sea.sunk.has(gone) }

  if not @options().has(thing) { return false }
  if @step() is :churning(_) { return @sea.keep(thing) }
  @used.push(thing)
  true
}

// Every choice so far, in order.
pub fn Myth.choices(self) -> List<Thing> { @sea.kept + @used }

pub fn Myth.used_for(self, need: Need) -> Thing? {
  claim (result is none) == (Int(need) >= @used.size)
  claim if result is some(thing) { thing == @used[Int(need)] and @sea.kept.has(thing) }

  @used.get(Int(need))
}

// Each thing is one character of a code.
const letters = "abcdefghijklmnopqrstuvwxyz0123456789"

spec fn spelling(choices: [Thing]) -> [u8] { choices.map(thing => letter_of(thing)) }

// Only creatable things are ever chosen, and those all have letters.
spec fn letter_of(thing: Thing) -> u8 { letters.bytes.get(Int(thing)) else '?' }

pub spec fn code_of(seed: u32, choices: [Thing]) -> [u8] {
  signed_decimal(seed) + "-" + spelling(choices)
}

pub spec fn is_code_of(code: [u8], myth: Myth) -> Bool {
  code == code_of(myth.seed, myth.choices())
}

// The myth as a short text, such as "7-bq3", for saving and for links.
pub fn Myth.code(self) -> Text {
  claim is_code_of(result, self)

  var code = "{@seed}-"
  for thing in @choices() { code.push(letters[Int(thing)]) }
  code
}

// Makes the code's choices again, so a code that was edited by hand can't break any rule.
pub fn from_code(code: Str) -> Myth? {
  // Every myth comes back from its code just as it was.
  claim every saved: Myth {
    if is_code_of(code, saved) { result == saved }
  }

  prove every saved: Myth {
    if is_code_of(code, saved) {
      code.cut('-').0.to_int() == Int(saved.seed)
        and code.cut('-').1 is some(rest)
        and rest == spelling(saved.choices())
    }
  } by {
    cut_join(signed_decimal(saved.seed), '-', spelling(saved.choices()))
  }

  (seed, some(choices)) = code.cut('-') else return none
  var myth = Myth(try u32.of(try seed.to_int()))
  for index, letter in choices.bytes {
    invariant myth.choices().size == index
    invariant every saved: Myth {
      if is_code_of(code, saved) { leads_to(myth, saved) }
    }

    // In a real myth's code, each letter is a choice that can be made at that step.
    prove every saved: Myth {
      if is_code_of(code, saved) {
        letters.bytes.find(letter) == Int(saved.choices()[index])
          and myth.options().has(saved.choices()[index])
      }
    } by {
      next_choice_is_an_option(myth, saved)
      letter_reads_back(saved.choices()[index])
    }

    thing = try Thing.all.get(try letters.bytes.find(letter))
    if not myth.choose(thing) { return none }
  }

  prove every saved: Myth {
    if is_code_of(code, saved) { myth == saved }
  } by {
    choices_settle_a_myth(myth, saved)
  }

  myth
}
