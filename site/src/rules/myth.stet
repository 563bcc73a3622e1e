// One whole myth: twelve things kept from a sea, and then six of them put to use.
import ./needs { Need }
import ./sea { Sea }
import ./things { Thing }

pub type Step = churning(turn: Int) | living(Need) | finished

// `used` has the thing that met each need so far, in the order of the needs.
pub type Myth { pub readonly seed: u32, pub readonly sea: Sea, pub readonly used: List<Thing> = [] }
  // The people use only what was kept, and so never anything that sank.
  claim every thing in @used { @sea.kept.has(thing) and not @sea.sunk.has(thing) }

pub fn Myth.new(seed: u32) -> Myth { Myth { seed, sea: Sea(seed) } }

pub fn Myth.step(self) -> Step {
  if not @sea.offer().is_empty() { return :churning(@sea.kept.size) }
  :living(Need.all.get(@used.size) else return :finished)
}

// What can be chosen at this step. No thing serves two needs.
pub fn Myth.options(self) -> List<Thing> {
  claim every thing in result { not @sea.sunk.has(thing) }

  match @step() {
    :churning(_) => @sea.offer()
    :living(_) => @sea.kept.filter(thing => not @used.has(thing))
    :finished => []
  }
}

// Returns false if the thing isn't one of the options.
pub fn Myth.choose(edit self, thing: Thing) -> Bool {
  claim result == (old @options()).has(thing)
  claim if not result { identical(self, old self) }
  claim every gone in old @sea.sunk { @sea.sunk.has(gone) }

  if not @options().has(thing) { return false }
  if @step() is :churning(_) { return @sea.keep(thing) }
  @used.push(thing)
  true
}

// Every choice so far, in order.
pub fn Myth.choices(self) -> List<Thing> { @sea.kept + @used }

pub fn Myth.used_for(self, need: Need) -> Thing? { @used.get(Int(need)) }

// Each thing is one character of a code.
const letters = "abcdefghijklmnopqrstuvwxyz0123456789"

// The myth as a short text, such as "7-bq3", for saving and for links.
pub fn Myth.code(self) -> Text {
  "{@seed}-" + @choices().map(thing => "{Char(letters[Int(thing)])}").join("")
}

// Makes the code's choices again, so a code that was edited by hand can't break any rule.
pub fn from_code(code: Str) -> Myth? {
  (seed, some(choices)) = code.cut('-') else return none
  var myth = Myth(try u32.of(try seed.to_int()))
  for letter in choices.bytes {
    thing = try Thing.all.get(try letters.bytes.find(letter))
    if not myth.choose(thing) { return none }
  }

  myth
}
