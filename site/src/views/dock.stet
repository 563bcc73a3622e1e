// The controls under the picture.
import ../game
import ../rules/myth { Step }
import ../rules/needs { Need }
import ../rules/sea { turn_count }
import ../story/customs
import ../story/story { latest_news }
import ./figure { Figure }
import ./keepsakes { Keepsakes }
import ./passage { Passage }

pub view Dock() {
  <div class="dock">
    match (game.phase, game.myth.step()) {
      (:asking, :churning(_)) => <Offer/>
      (:asking, :living(need)) => <Question need={need}/>
      else => <Pause/>
    }
  </div>
}

// The focus goes to the group and not to a card, so that a second press of Enter sinks nothing.
view Offer() {
  <div class="choice" role="group" aria-labelledby="question" tabindex="-1" autofocus>
    <h2 id="question">"Keep one. The others will sink forever."</h2>
    <div class="cards">
      for thing in game.myth.options() key thing {
        name = game.narrator.name(thing)
        <button
          class="plain offer"
          aria-label="Keep the {name}"
          on.click={game.choose(thing, event)}
        >
          <Figure thing={thing}/>
          <i class="coined">"the {name}"</i>
          <small>{thing.features[..3].map(feature => feature.name).join(", ")}</small>
        </button>
      }
    </div>
  </div>
}

view Question(need: Need) {
  <div class="choice" role="group" aria-labelledby="question" tabindex="-1" autofocus>
    <h2 id="question">{customs.question(need)}</h2>
    <div class="tiles">
      for thing in game.myth.options() key thing {
        <button class="plain tile" on.click={game.choose(thing, event)}>
          <Figure thing={thing}/>
          {game.narrator.name(thing)}
        </button>
      }
    </div>
  </div>
}

// The button takes the focus as it appears, and keeps it while it's out of use. If it waited until
// it was ready, it would pull back someone who had gone to read the book.
view Pause() {
  live is_ready = game.phase == :resting

  <div class="pause">
    <div class="news" id="news">
      if game.is_visiting {
        <p>
          "Someone churned this world, keeping twelve things and letting the rest sink. "
          "Its storyteller has no words for what sank, and has had to make do."
        </p>
      } else if latest_news(game.myth, game.narrator) is some(news) {
        <Passage spans={news}/>
      } else {
        <p>
          "Drag the rope to and fro, or press the button, and keep one of the things that rise. "
          "The storyteller has words only for what you keep, and must make do for the rest."
        </p>
      }
    </div>
    if game.myth.is_finished() {
      <Keepsakes/>
    } else {
      <div class="onward">
        <button
          class="primary"
          aria-disabled={not @is_ready}
          aria-describedby="news"
          autofocus
          on.click={game.go_on()}
        >
          {invitation(game.myth.step())}
        </button>
        if game.myth.step() is :churning(turn) { <small>"Turn {turn + 1} of {turn_count}"</small> }
      </div>
    }
  </div>
}

table invitation(step: Step) -> Str {
  :churning(_)   => "Churn the sea"
  :living(:heat) => "Let the gods rest"
  else           => "Go on"
}
