// The lines that tell how the people met each need.
import ../rules/needs { Craft, Need }
import ../rules/sea { Sea }
import ../rules/things { Thing }
import ./cooking
import ./courting
import ./narrator { slot }
import ./travel

pub table heading(craft: Craft) -> Str {
  :cooking  => "How they cooked"
  :courting => "How they courted"
  :travel   => "How they traveled"
}

pub table wanting(need: Need) -> Str {
  :heat  => "They were hungry, and everything was raw. You would have told them to cook over the [fire]."
  :food  => "Then they wanted something to cook. You would have said the [barley]."
  :gift  => "When they had eaten, one of them noticed another, and felt ill, and wanted to give something. You would have brought [flowers group]."
  :song  => "The other wanted to answer, and did not know how. You would have learned from the [birds]."
  :mount => "Soon there were too many of them for one place. You would have ridden off on the [horses]."
  :guide => "At once they were lost. You would have steered by the [stars]."
}

table deed(need: Need) -> Str {
  :heat  => "They cooked over the"
  :food  => "They cooked the"
  :gift  => "The lover came with the"
  :song  => "The answer was learned from the"
  :mount => "They rode on the"
  :guide => "They steered by the"
}

fn how_it_went(need: Need, thing: Thing) -> Str {
  match need {
    :heat => cooking.over(thing)
    :food => cooking.eating(thing)
    :gift => courting.giving(thing)
    :song => courting.answering(thing)
    :mount => travel.riding(thing)
    :guide => travel.steering(thing)
  }
}

pub fn custom(need: Need, used: Thing) -> Text {
  "{deed(need)} {slot(used)}. {how_it_went(need, used)}"
}

// The narrator's answer to what you would have done.
pub fn retort(sea: Sea, need: Need, used: Thing) -> Str {
  if used == need.usual { return "For once, you would have been right." }
  if sea.has(need.usual) { "They had other ideas." } else { "But that had sunk." }
}

pub table question(need: Need) -> Str {
  :heat  => "What will they cook over?"
  :food  => "What will they cook?"
  :gift  => "What will the lover bring?"
  :song  => "Where will the answer be learned?"
  :mount => "What will they ride on?"
  :guide => "What will they steer by?"
}
