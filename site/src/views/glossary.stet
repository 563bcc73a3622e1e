// The narrator's vocabulary as it now stands.
import ../game
import ../rules/grudges { Grudge }
import ./figure { Figure }
import ./riddle { Riddle }

pub view Glossary() {
  <section class="glossary">
    <h3>"Words that we have"</h3>
    <ul class="known">
      for thing in game.myth.sea.existing() key thing {
        <li><Figure thing={thing}/>{game.narrator.name(thing)}</li>
      }
    </ul>
    <h3>"What we call the things that sank"</h3>
    if game.myth.sea.sunk.is_empty() { <p class="aside">"Nothing has sunk yet."</p> }
    <ul class="lost">
      for thing in game.myth.sea.sunk.reversed() key thing {
        <li>
          <Riddle coinage={game.narrator.coin(thing)}/>
          if game.grudges.first_where(grudge => grudge.thing == thing) is some(grudge) {
            <GrudgeMark grudge={grudge}/>
          }
        </li>
      }
    </ul>
  </section>
}

view GrudgeMark(grudge: Grudge) {
  <p class="mark">
    "A grudge against their {grudge.craft.name}."
    if grudge.offering is some(offering) and grudge.outcome() is some(outcome) {
      " Offering the {game.narrator.name(offering)} made a "
      <b class="outcome-{outcome.name}">{outcome.name}</b>
      "."
    }
  </p>
}
