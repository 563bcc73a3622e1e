// The story, which grows beside the picture, and its vocabulary.
import widgets/tabs
import ../game
import ./glossary { Glossary }
import ./passage { Passage }

table Part | label: Str {
  story    | "Story"
  words    | "Words"
}

pub view Book() {
  var part = Part.story

  <article class="book">
    <h2>{game.story.title}</h2>
    <tabs.Tabs
      id="book"
      aria-label="The book"
      items={Part.all}
      selected={@part}
      on.select={@part = value}
    >
      view label(tab) { "{tab.label}" }
    </tabs.Tabs>
    <tabs.Panel id="book">
      match @part {
        :story => <Verses key={game.is_visiting}/>
        :words => <div class="leaves" tabindex="0" role="region" aria-label="The words">
          <Glossary/>
        </div>
      }
    </tabs.Panel>
  </article>
}

view Verses() {
  live paragraph_count = game.story.verses.sum(verse => verse.paragraphs.size)

  // A visitor reads from the top, but a maker follows the newest verse.
  <div
    class="leaves"
    tabindex="0"
    role="region"
    aria-label="The story"
    follow={if not game.is_visiting { @paragraph_count }}
  >
    for index, verse in game.story.verses key index {
      <section class="verse">
        <h3>{verse.heading}</h3>
        for place, paragraph in verse.paragraphs key place { <Passage spans={paragraph}/> }
      </section>
    }
  </div>
}
