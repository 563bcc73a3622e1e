import ../story/narrator { Span }

// A paragraph of the story, with the true names and the made-up ones each in their own ink.
pub view Passage(spans: [Span]) {
  <p class="passage">
    for index, span in spans key index {
      match span {
        :prose(words) => "{words}"
        :kept_name(words) => <b class="kept">{words}</b>
        :coinage(coinage) => <i class="coined">{coinage.words}</i>
      }
    }
  </p>
}
