import widgets/dialog
import widgets/tooltips
import ../game
import ../story/narrator { Coinage, Span }
import ./riddle { Riddle }

// A paragraph of the story, with the true names and the made-up ones each in their own ink.
pub view Passage(spans: [Span]) {
  <p class="passage">
    for index, span in spans key index {
      match span {
        :prose(words) => "{words}"
        :kept_name(words) => <b class="kept">{words}</b>
        :coinage(coinage) => <MadeUpName coinage={coinage}/>
      }
    }
  </p>
}

// Tab passes these by, since a story has about a hundred. Left and Right reach them in the book.
view MadeUpName(coinage: Coinage) {
  <tooltips.HoverCard delay={150ms}>
    view label() {
      <i
        class="coined"
        role="button"
        tabindex="-1"
        on.click={@opened = coinage}
        on.keydown.enter.prevent={@opened = coinage}
        on.keydown.space.prevent={@opened = coinage}
      >
        {coinage.words}
      </i>
    }
    <Riddle coinage={coinage}/>
  </tooltips.HoverCard>
}

// A finger can't hover, so a press shows the same riddle in a dialog.
var opened: Coinage? = none

pub view RiddleDialog() {
  // A link or another tab can change the myth, to one in which the riddle's things don't exist.
  task close_on_changing_myths {
    restart on game.myth

    @opened = none
  }

  if @opened is some(coinage) {
    <dialog.Dialog aria-label={coinage.words} on.close={@opened = none}>
      <Riddle coinage={coinage}/>
      <footer><button on.click={@opened = none}>"Close"</button></footer>
    </dialog.Dialog>
  }
}
