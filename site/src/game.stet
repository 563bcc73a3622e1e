// The myth that's being made, and how far its present step has got.
import ./rules/myth { Myth }
import ./rules/things { Thing }
import ./story/gods { gods_of }
import ./story/narrator { Narrator }
import ./story/story { story_of }

pub const churning_time = 1400ms
pub const settling_time = 1400ms

// Every step goes round these, though the people skip the churning. While a choice is settling, the
// picture still needs the options that it was made `among`.
pub type Phase = resting | churning | asking | settling(among: List<Thing>)

pub var myth = Myth(u32(Random.below(1_000_000)))
pub var phase = Phase.resting

pub live gods = gods_of(@myth.seed)
pub live narrator = Narrator(@myth.sea, @gods)
pub live story = story_of(@myth, is_asking: @phase == :asking)

// Brings on the next choice.
pub fn go_on() {
  if @phase != :resting { return }
  match @myth.step() {
    :churning(_) => @phase = :churning
    :living(_) => @phase = :asking
    :finished => {}
  }
}

pub fn choose(thing: Thing) {
  among = @myth.options()
  if @phase == :asking and @myth.choose(thing) { @phase = :settling(among) }
}

// Two of the phases end by themselves.
task move_on {
  restart on @phase

  if @phase == :churning {
    await sleep(churning_time)
    @phase = :asking
  } else if @phase is :settling(_) {
    await sleep(settling_time)
    @phase = :resting
  }
}
