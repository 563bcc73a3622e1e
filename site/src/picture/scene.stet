// What the picture shows at one instant: the myth, and how far each slow change has got.
import ../art/deities { Look }
import ../phases { Phase, settling_time }
import ../rules/grudges { Grudge, known_grudges }
import ../rules/myth { Myth }
import ../rules/needs { Need }
import ../rules/sea { turn_count }
import ../rules/things { Thing }
import ../story/gods { Gods, gods_of }
import ./geometry { ease, mix }

// What the pointer is doing. `hauling` is where it holds the rope, from -1 to 1.
pub data Hand { hauling: F64? = none, pointing_at: Thing? = none }

// All that the picture shows of the gods. It goes by their sea, whatever they've been called.
pub data Looks { left: Look, right: Look }

fn looks_of(seed: u32) -> Looks {
  Gods { left, right } = gods_of(seed)
  Looks { left: Look.all[left.look], right: Look.all[right.look] }
}

pub data Scene {
  myth: Myth,
  looks: Looks,
  phase: Phase,
  hand: Hand = Hand {},
  seconds: F64 = 0.0,
  // How many seconds the phase has lasted.
  age: F64,
  // The rope's place, from -1 at the left to 1 at the right.
  pull: F64 = 0.0,
  // These each go from 0 to 1.
  growth: F64,
  daylight: F64,
  sleep: F64,
}

// A scene in which everything has come to rest.
pub fn Scene.new(myth: Myth, phase: Phase) -> Scene {
  Scene {
    myth,
    looks: looks_of(myth.seed),
    phase,
    age: 60.0,
    growth: growth_of(myth),
    daylight: daylight_of(myth),
    sleep: sleep_of(myth, phase),
  }
}

fn growth_of(myth: Myth) -> F64 { (F64(myth.sea.kept.size) / F64(turn_count)).pow(0.55) }

fn daylight_of(myth: Myth) -> F64 {
  if myth.sea.has(:sun) { 1.0 } else { 0.0 }
}

// The gods go to sleep when the people's first need comes up.
fn sleep_of(myth: Myth, phase: Phase) -> F64 {
  if myth.progress(phase == :asking).needs > 0 { 1.0 } else { 0.0 }
}

// Whether this need has been met, or is being asked about.
pub fn Scene.has_reached(self, need: Need) -> Bool {
  Int(need) < @myth.progress(@phase == :asking).needs
}

pub fn Scene.grudges(self) -> List<Grudge> { known_grudges(@myth, is_asking: @phase == :asking) }

// Moves on by `elapsed` seconds, toward the state that the game is now in.
pub fn Scene.advance(edit self, myth: Myth, phase: Phase, hand: Hand, elapsed: F64) {
  if myth.seed != @myth.seed { @looks = looks_of(myth.seed) }
  @age = if phase == @phase { @age + elapsed } else { 0.0 }
  @myth = myth
  @phase = phase
  @hand = hand
  @seconds += elapsed

  by_themselves = if phase == :churning { (@age * 11.0).sin() } else { 0.12 * @seconds.sin() }
  @pull = approach(@pull, hand.hauling else by_themselves, 16.0 * elapsed)
  @growth = approach(@growth, growth_of(myth), 2.5 * elapsed)
  @daylight = approach(@daylight, daylight_of(myth), 1.5 * elapsed)
  @sleep = approach(@sleep, sleep_of(myth, phase), 1.6 * elapsed)
}

fn approach(value: F64, target: F64, rate: F64) -> F64 {
  if value.is_near(target, 0.002) { target } else { mix(target, value, (-rate).exp()) }
}

pub fn Scene.is_straining(self) -> Bool { @phase == :churning or @hand.hauling is not none }

// How far the latest choice has settled, from 0 to 1.
pub fn Scene.settled(self) -> F64 {
  if @phase is not :settling(_) { return 1.0 }
  min(1.0, @age * 1000.0 / F64(settling_time.ms()))
}

// How much of a kept thing shows in the world, from 0 to 1. The newest takes a moment to arrive.
pub fn Scene.presence(self, thing: Thing) -> F64 {
  if not @myth.sea.has(thing) { return 0.0 }
  is_newest = @myth.used.is_empty() and @myth.sea.kept.last() == thing
  if is_newest { ease((@settled() - 0.55) / 0.4) } else { 1.0 }
}

// How far a thing that was used or offered has come to its place, from 0 to 1.
pub fn Scene.arrival(self, thing: Thing) -> F64 {
  if @myth.choices().last() == thing { ease(3.0 * @settled()) } else { 1.0 }
}
