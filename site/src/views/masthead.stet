import widgets/dialog
import widgets/toasts
import ../game
import ../rules/sea { turn_count }
import ./figure { Figure }
import ./naming { Naming }

pub view Masthead() {
  <header class="masthead">
    <h1>"Before There Were Birds"</h1>
    <ol class="hoard" aria-label="What has been kept">
      for turn in 0..turn_count {
        if game.myth.sea.kept.get(turn) is some(thing) {
          <li><Figure thing={thing}/><span class="sr-only">{game.narrator.name(thing)}</span></li>
        } else {
          <li aria-hidden="true"></li>
        }
      }
    </ol>
    if game.is_visiting {
      <a class="anew" href="?">"Churn your own"</a>
    } else {
      <Naming/>
      <button class="plain anew" on.click={await start_again()}>"New sea"</button>
    }
  </header>
}

fn start_again() {
  if game.begin_new_sea(none) { return }

  // Another tab may go on while the question is open, and a yes is only about this myth.
  asked_about = copy game.myth
  is_given_up = await dialog.confirm(
    "Begin a new sea?",
    detail: "This world and its story will sink, and other gods will start from nothing.",
    accept: "Let it sink",
    is_destructive: true,
  )

  if is_given_up and not game.begin_new_sea(asked_about) {
    toasts.show("Another tab has changed this world, so it hasn't sunk.", kind: :warning)
  }
}
