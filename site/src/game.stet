// The myth that's being made, and how far its present step has got.
import router
import storage
import ./phases { Phase, churning_time, settling_time }
import ./rules/myth { Myth, from_code }
import ./rules/things { Thing }
import ./story/gods { gods_of }
import ./story/narrator { Narrator }
import ./story/story { story_of }

pub var phase = Phase.resting

// The myth's code is saved at every choice, so neither a reload nor a second tab can bring back
// what has sunk. `first_seed` stands in until then.
live saved = storage.slot("myth", "", on.outside_change: @phase = :resting)
var first_seed = new_seed()

// A link shows someone's finished myth, and leaves the saved one alone.
live visited = finished_myth(router.query("myth") else "")
pub live is_visiting = @visited is not none
pub live has_broken_link = router.query("myth") is not none and not @is_visiting

pub live myth = @visited else from_code(@saved.value) else Myth(@first_seed)
pub live gods = gods_of(@myth.seed)
pub live narrator = Narrator(@myth.sea, @gods)
pub live story = story_of(@myth, is_asking: @phase == :asking)

fn finished_myth(code: Str) -> Myth? {
  found = try from_code(code)
  if found.step() == :finished { found } else { none }
}

// Brings on the next choice.
pub fn go_on() {
  if @phase != :resting { return }
  match @myth.step() {
    :churning(_) => @phase = :churning
    :living(_) => @phase = :asking
    :finished => {}
  }
}

pub live can_churn = @phase == :resting and @myth.step() is :churning(_)

// Someone has done the churning by hand, so there's nothing to wait for.
pub fn finish_churning() {
  if @can_churn { @phase = :asking }
}

pub fn choose(thing: Thing) {
  among = @myth.options()
  var next = copy @myth
  if @phase != :asking or not next.choose(thing) { return }
  @phase = if save(next.code()) { :settling(among) } else { :resting }
}

// Returns false if another tab has moved on since this one last heard from it.
fn save(code: Str) -> Bool {
  seen = copy @saved.value
  @saved.change(newest => {
    if newest != seen { return false }
    newest = code
    true
  })
}

pub fn start_again() {
  @saved.set(Myth(new_seed()).code())
  @phase = :resting
}

fn new_seed() -> u32 { u32(Random.below(1_000_000)) }

// Two of the phases end by themselves.
task move_on {
  restart on @phase

  if @phase == :churning {
    await sleep(churning_time)
    @phase = :asking
  } else if @phase is :settling(_) {
    await sleep(settling_time)
    @phase = :resting
  }
}

task rest_on_changing_myths {
  restart on @is_visiting

  @phase = :resting
}
