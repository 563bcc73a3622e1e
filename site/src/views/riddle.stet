import ../rules/things { in_words }
import ../story/narrator { Coinage }
import ./figure { Figure }

// Explains a made-up name without giving away the true one.
pub view Riddle(coinage: Coinage) {
  <span class="riddle">
    <Figure thing={coinage.thing}/>
    <i class="coined">{coinage.words}</i>
    for kin in coinage.kin key kin.name {
      <small>
        "Like the "
        <b>{kin.name}</b>
        ": {in_words(kin.features)}."
      </small>
    }
  </span>
}
