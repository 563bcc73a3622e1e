// The myth that's being made, and how far its present step has got.
import router
import storage
import ./phases { Phase, churning_time, settling_time }
import ./rules/codes { from_link, from_saved }
import ./rules/god_names { GodNames }
import ./rules/grudges { known_grudges }
import ./rules/myth { Myth }
import ./rules/saving { save_choice, save_names, save_new_sea }
import ./rules/things { Thing }
import ./story/gods { gods_in, unless_invented }
import ./story/narrator { Narrator }
import ./story/story { story_of }

pub var phase = Phase.resting

// Until the first save, the myth is the one that an older version of the page left, or a new one.
live older = storage.slot("myth", "", area: :local)
var first_seed = new_seed()

// The myth's code is saved at every choice, so neither a reload nor a second tab can bring back
// what has sunk. It's in `:unsent`, since a browser that's killed loses a minute of any other area.
live saved = storage.slot("myth", @older.value, area: :unsent, on.outside_change: @phase = :resting)

// A link shows someone's finished myth, and leaves the saved one alone.
live visited = finished_myth(router.query("myth") else "")
pub live is_visiting = @visited is not none
pub live has_broken_link = router.query("myth") is not none and not @is_visiting

pub live myth = @visited else from_saved(@saved.value) else Myth(@first_seed)
pub live gods = gods_in(@myth)
pub live narrator = Narrator(@myth.sea, @gods)
pub live story = story_of(@myth, is_asking: @phase == :asking)
pub live grudges = known_grudges(@myth, is_asking: @phase == :asking)

fn finished_myth(code: Str) -> Myth? {
  found = try from_link(code)
  if found.is_finished() { found } else { none }
}

// Brings on the next choice. A visitor has none to make.
pub fn go_on() {
  if @phase != :resting or @is_visiting { return }
  match @myth.step() {
    :churning(_) => @phase = :churning
    :living(_) | :appeasing(_) => @phase = :asking
    :ended => {}
  }
}

pub live can_churn = @phase == :resting and @myth.step() is :churning(_)

// Someone has done the churning by hand, so there's nothing to wait for.
pub fn finish_churning() {
  if @can_churn { @phase = :asking }
}

// Whether a press was meant is for presses.stet to say, and nothing else calls this.
pub fn choose(thing: Thing) {
  shown = copy @myth
  is_saved = @saved.change(newest => save_choice(edit newest, shown, thing))
  @phase = if is_saved { :settling(shown.options()) } else { :resting }
}

// Returns false if the saved myth is no longer the one that was `asked_about`.
pub fn name_gods(asked_about: Myth, names: GodNames) -> Bool {
  given = unless_invented(names, asked_about.seed)
  @saved.change(newest => save_names(edit newest, asked_about, given))
}

// Returns false if the saved myth has a choice or names in it, whether or not this tab has heard,
// unless that very myth has been `given_up`.
pub fn begin_new_sea(given_up: Myth?) -> Bool {
  seed = new_seed()
  is_saved = @saved.change(newest => save_new_sea(edit newest, seed, given_up))
  if is_saved { @phase = :resting }
  is_saved
}

fn new_seed() -> u32 { u32(Random.below(1_000_000)) }

// Two of the phases end by themselves.
task move_on {
  restart on @phase

  if @phase == :churning {
    await sleep(churning_time)
    @phase = :asking
  } else if @phase is :settling(_) {
    await sleep(settling_time)
    @phase = :resting
  }
}

task rest_on_changing_myths {
  restart on @is_visiting

  @phase = :resting
}
