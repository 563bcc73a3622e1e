// The controls under the picture.
import icons { Icon }
import ../game
import ../presses
import ../rules/myth { Step }
import ../rules/sea { turn_count }
import ../rules/things { Thing, in_words }
import ../story/customs
import ../story/offerings
import ../story/story { latest_news }
import ./figure { Figure }
import ./keepsakes { Keepsakes }
import ./passage { Passage }

pub view Dock() {
  <div class="dock">
    match (game.phase, game.myth.step()) {
      (:asking, :churning(_)) => <Offer/>
      (:asking, :living(need)) => <Question question={customs.question(need)}/>
      (:asking, :appeasing(craft)) => <Question
        question={offerings.question(craft)}
        jealous={game.grudges.last()?.thing}
      />
      else => <Pause/>
    }
  </div>
}

// The focus goes to the group and not to a card, so that a second press of Enter sinks nothing.
view Offer() {
  <div class="choice" role="group" aria-labelledby="question" tabindex="-1" autofocus>
    <h2 id="question">"Keep one. The others will sink forever."</h2>
    <div class="cards">
      for place, thing in game.myth.options() key thing {
        name = game.narrator.name(thing)
        <button
          class="plain offer"
          aria-label="Keep the {name}"
          aria-describedby="features-{place}"
          on.click={presses.choose(thing, event)}
        >
          <Figure thing={thing}/>
          <i class="coined">"the {name}"</i>
          <small id="features-{place}">{in_words(thing.features[..3])}</small>
        </button>
      }
    </div>
  </div>
}

view Question(question: Str, jealous: Thing? = none) {
  <div
    class="choice"
    class.grudge={jealous is not none}
    role="group"
    aria-labelledby="question"
    aria-describedby={if jealous is not none { "jealous" }}
    tabindex="-1"
    autofocus
  >
    <h2 id="question">{question}</h2>
    if jealous is some(thing) {
      <div class="jealous" id="jealous">
        <Figure thing={thing}/>
        <i class="coined">"the {game.narrator.name(thing)}"</i>
        <small>{in_words(thing.features)}</small>
      </div>
    }
    <div class="tiles">
      for thing in game.myth.options() key thing {
        <button class="plain tile" on.click={presses.choose(thing, event)}>
          <Figure thing={thing}/>
          {game.narrator.name(thing)}
        </button>
      }
    </div>
  </div>
}

// The button takes the focus as it appears, and keeps it while it's out of use. If it waited until
// it was ready, it would pull back someone who had gone to read the book.
view Pause() {
  live is_ready = game.phase == :resting

  <div class="pause">
    <div class="news" class.long={not game.myth.offerings.is_empty()} id="news">
      if game.is_visiting {
        <p>
          "Someone churned this world, keeping twelve things and letting the rest sink. "
          "Its storyteller has no words for what sank, and has had to make do."
        </p>
      } else if latest_news(game.myth, game.narrator) is some(news) {
        <Passage spans={news}/>
      } else {
        <p>
          "Drag the rope to and fro, or press the button, and keep one of the things that rise. "
          "The storyteller has words only for what you keep, and must make do for the rest."
        </p>
      }
    </div>
    if game.myth.is_finished() {
      <div class="ending">
        <Keepsakes/>
        if game.myth.step() is :appeasing(_) and not game.is_visiting {
          <button class="stir" aria-disabled={not @is_ready} on.click={game.go_on()}>
            <Icon name={icons.waves}/>
            "Something stirs below"
          </button>
        }
      </div>
    } else {
      <div class="onward">
        <button
          class="primary"
          aria-disabled={not @is_ready}
          aria-describedby="news"
          autofocus
          on.click={game.go_on()}
        >
          {invitation(game.myth.step())}
        </button>
        if game.myth.step() is :churning(turn) { <small>"Turn {turn + 1} of {turn_count}"</small> }
      </div>
    }
  </div>
}

table invitation(step: Step) -> Str {
  :churning(_)   => "Churn the sea"
  :living(:heat) => "Let the gods rest"
  else           => "Go on"
}
