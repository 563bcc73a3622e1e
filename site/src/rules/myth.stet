// One whole myth: twelve things kept from a sea, and then six of them put to use. Whoever goes on
// offers three more to what sank.
import ./god_names { GodNames }
import ./needs { Craft, Need }
import ./sea { Sea }
import ./things { Thing, has_no_repeats }

pub type Step = churning(turn: Int) | living(Need) | appeasing(Craft) | ended

// `used` has the thing that met each need so far, in the order of the needs, and `offerings`
// has what was offered for each craft, in the order of the crafts. `names` is none while the gods
// have their invented ones.
pub type Myth {
  pub readonly seed: u32,
  pub readonly names: GodNames? = none,
  pub readonly sea: Sea,
  pub readonly used: List<Thing> = [],
  pub readonly offerings: List<Thing> = [],
}
  // The people use only what was kept, and so never anything that sank.
  claim every thing in @used { @sea.kept.has(thing) and not @sea.sunk.has(thing) }
  // Only what was kept is offered up.
  claim every thing in @offerings { @sea.kept.has(thing) and not @sea.sunk.has(thing) }
  // The seed is that of the sea, so only the names and choices have to be saved beside it.
  claim @sea.after_turns(0) == Sea(@seed)
  // No thing serves twice.
  claim has_no_repeats(@used) and has_no_repeats(@offerings)
  claim every thing in @offerings { not @used.has(thing) }
  // There are six needs, and none is met until the churning is over.
  claim @used.size <= 6 and (@used.is_empty() or @sea.kept.size == 12)
  // There are three offerings, and none is made until the needs are met.
  claim @offerings.size <= 3 and (@offerings.is_empty() or @used.size == 6)
  // A choice is forever.
  claim every method {
    @seed == old @seed
      and @sea.kept.starts_with(old @sea.kept)
      and @used.starts_with(old @used)
      and @offerings.starts_with(old @offerings)
  }
  // No choice changes the gods' names. Only a myth that's just beginning can be given others.
  claim every method { @names == old @names }

pub fn Myth.new(seed: u32, names: GodNames? = none) -> Myth {
  claim result.seed == seed and result.names == names and result.choices().is_empty()

  Myth { seed, names, sea: Sea(seed) }
}

pub fn Myth.step(self) -> Step {
  claim match result {
    :churning(turn) => turn == @sea.kept.size and turn < 12
    :living(need) => @sea.kept.size == 12 and Int(need) == @used.size
    :appeasing(craft) => @sea.kept.size == 12 and @used.size == 6 and Int(craft) == @offerings.size
    :ended => @sea.kept.size == 12 and @used.size == 6 and @offerings.size == 3
  }

  if not @sea.offer().is_empty() { return :churning(@sea.kept.size) }
  if Need.all.get(@used.size) is some(need) { return :living(need) }
  :appeasing(Craft.all.get(@offerings.size) else return :ended)
}

// How many of the turns, the needs and the grudges have come up, in the story and in the picture.
pub data Progress { turns: Int, needs: Int, grudges: Int }

// Whatever has had its choice has come up. With `is_asking`, so has the step that's waiting for
// one.
pub fn Myth.progress(self, is_asking: Bool) -> Progress {
  claim result.turns == @sea.kept.size + Int(is_asking and @sea.kept.size < 12)
  claim result.needs == @used.size + Int(is_asking and @sea.kept.size == 12 and @used.size < 6)
  claim result.grudges
    == @offerings.size + Int(is_asking and @used.size == 6 and @offerings.size < 3)

  var reached = Progress { turns: @sea.kept.size, needs: @used.size, grudges: @offerings.size }
  if not is_asking { return reached }
  match @step() {
    :churning(_) => reached.turns += 1
    :living(_) => reached.needs += 1
    :appeasing(_) => reached.grudges += 1
    :ended => {}
  }

  reached
}

pub fn Myth.are_needs_met(self) -> Bool { @used.size == Need.all.size }

// A myth may stop before the first offering, but not between two.
pub fn Myth.is_finished(self) -> Bool {
  claim result == (@choices().size == 18 or @choices().size == 21)

  @step() is :appeasing(:cooking) | :ended
}

// What can be chosen at this step. No thing serves twice.
pub fn Myth.options(self) -> List<Thing> {
  claim every thing in result {
    not @sea.sunk.has(thing) and not @used.has(thing) and not @offerings.has(thing)
  }

  claim if @sea.kept.size < 12 { result == @sea.offer() and result.size == 3 }

  // The people may choose anything that was kept and hasn't served yet.
  claim if @sea.kept.size == 12 and @offerings.size < 3 {
    every thing: Thing {
      result.has(thing)
        == (@sea.kept.has(thing) and not @used.has(thing) and not @offerings.has(thing))
    }
  }

  // Nobody is ever left with nothing to choose, until the last offering has been made.
  claim result.is_empty() == (@offerings.size == 3)

  served = @used + @offerings
  prove if @sea.kept.all(thing => served.has(thing)) { @sea.kept.size <= served.size } by {
    pigeonhole(@sea.kept, thing => thing, served)
  }

  match @step() {
    :churning(_) => @sea.offer()
    :living(_) | :appeasing(_) => @sea.kept.filter(thing => not served.has(thing))
    :ended => []
  }
}

// Returns false if the thing isn't one of the options.
pub fn Myth.choose(edit self, thing: Thing) -> Bool {
  claim result == (old @options()).has(thing)
  claim if result { @choices() == old @choices() + [thing] } else { identical(self, old self) }
  claim every gone in old @sea.sunk { @sea.sunk.has(gone) }

  // What's used or offered still exists, and what has sunk can't be bought back.
  claim if old @sea.kept.size == 12 { @sea == old @sea }

  if not @options().has(thing) { return false }
  if @step() is :churning(_) { return @sea.keep(thing) }
  if @are_needs_met() { @offerings.push(thing) } else { @used.push(thing) }
  true
}

// Every choice so far, in order.
pub fn Myth.choices(self) -> List<Thing> { @sea.kept + @used + @offerings }

pub fn Myth.used_for(self, need: Need) -> Thing? {
  claim (result is none) == (Int(need) >= @used.size)
  claim if result is some(thing) { thing == @used[Int(need)] and @sea.kept.has(thing) }

  @used.get(Int(need))
}

pub fn Myth.offering_for(self, craft: Craft) -> Thing? {
  claim (result is none) == (Int(craft) >= @offerings.size)
  claim if result is some(thing) { thing == @offerings[Int(craft)] and @sea.kept.has(thing) }

  @offerings.get(Int(craft))
}
