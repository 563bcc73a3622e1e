// The story, which grows beside the picture, and its vocabulary.
import widgets/list_keys
import widgets/tabs
import ../game
import ./glossary { Glossary }
import ./passage { Passage }

table Part | label: Str {
  story    | "Story"
  words    | "Words"
}

pub view Book() {
  var part = Part.story

  <article class="book">
    <h2>{game.story.title}</h2>
    <tabs.Tabs
      id="book"
      aria-label="The book"
      items={Part.all}
      selected={@part}
      on.select={@part = value}
    >
      view label(tab) { "{tab.label}" }
    </tabs.Tabs>
    <tabs.Panel id="book">
      match @part {
        :story => <Verses key={game.is_visiting}/>
        :words => <div class="leaves" tabindex="0" role="region" aria-label="The words">
          <Glossary/>
        </div>
      }
    </tabs.Panel>
  </article>
}

view Verses() {
  live paragraph_count = game.story.verses.sum(verse => verse.paragraphs.size)

  // A visitor reads from the top, but a maker follows the newest verse.
  <div
    class="leaves"
    tabindex="0"
    role="region"
    aria-label="The story"
    aria-describedby="story-keys"
    on.keydown={go_to_name(event)}
    follow={if not game.is_visiting { @paragraph_count }}
  >
    for index, verse in game.story.verses key index {
      <section class="verse">
        <h3>{verse.heading}</h3>
        for place, paragraph in verse.paragraphs key place { <Passage spans={paragraph}/> }
      </section>
    }
  </div>
  <p class="keys" id="story-keys">"The ← and → keys go through the made-up names."</p>
}

const made_up_names = ".verse .coined[role=button]"

// Only Left and Right move the focus, so that the other keys still scroll the story.
fn go_to_name(event: KeyEvent) {
  if event.shift or event.ctrl or event.alt or event.meta { return }
  move = list_keys.move_for(event.key, :row) else return
  if move is not (:next | :previous) { return }
  event.prevent_default()
  names = Window.find(made_up_names, "")
  focused = names.find_where(((_, has_focus)) => has_focus)
  if list_keys.item_after(move, focused, names.size, :stop, _ => true) is some(place) {
    Window.focus_match(made_up_names, place)
  }
}
