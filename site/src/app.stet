import site
import widgets/dialog
import widgets/toasts
import ./game
import ./presses
import ./rules/codes
import ./rules/words
import ./views/book { Book }
import ./views/dock { Dock }
import ./views/gestures
import ./views/masthead { Masthead }
import ./views/passage { RiddleDialog }
import ./views/stage { Stage }

const config = site.Config { base: "./" }

// Nothing can look up a thing's words in some other sea than its narrator's.
claim never uses words.words_for except [words.say]
claim never uses words.true_words except [words.words_for, words.is_narrators_noun]

// Only a link is read strictly. Reading the saved myth that way could lose its choices.
claim never uses codes.from_link except [game.finished_myth]

// Only a choice, a naming or New sea writes the saved myth, each by a rule that looks at what's
// there.
claim never uses Storage.set except [game.choose, game.name_gods, game.begin_new_sea]

// No myth is given up without a yes.
claim before game.begin_new_sea(given_up) { given_up is none or dialog.confirm returned true }

// Only the cards, the tiles and the bubbles make a choice, each by the rules for a press.
claim never uses game.choose except [dock.Offer, dock.Question, gestures.click]
claim never uses game.choose except [presses.choose]

task report_broken_link {
  run while game.has_broken_link

  toasts.show("That link doesn't hold a whole myth, so here is your own sea.", kind: :warning)
}

view Page() {
  <div class="page" on.pointerdown={presses.begin()} on.pointerup={presses.end(event)}>
    <Masthead/>
    <main class="world"><Stage/><Dock/></main>
    <Book/>
    <RiddleDialog/>
    <dialog.ConfirmDialog/>
    <toasts.ToastList/>
  </div>
}
