// The story, which grows beside the picture.
import ../game
import ./passage { Passage }

pub view Book() {
  live paragraph_count = game.story.verses.sum(verse => verse.paragraphs.size)

  <article class="book">
    <h2>{game.story.title}</h2>
    <div class="leaves" tabindex="0" role="region" aria-label="The story" follow={@paragraph_count}>
      for index, verse in game.story.verses key index {
        <section class="verse">
          <h3>{verse.heading}</h3>
          for place, paragraph in verse.paragraphs key place { <Passage spans={paragraph}/> }
        </section>
      }
    </div>
  </article>
}
