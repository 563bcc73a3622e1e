// What comes of an offering, and how the people live with the sea after the third.
import ../rules/grudges { Outcome }
import ../rules/needs { Craft }
import ../rules/things { Feature, Thing, shared_features }
import ./narrator { joined, slot }
import ./troubles { folk_and_event }

pub fn question(craft: Craft) -> Text {
  "What will the {folk_and_event(craft).0} offer? Like is soothed by like."
}

pub fn verdict(jealous: Thing, offering: Thing, outcome: Outcome) -> Text {
  shared = shared_features(jealous, offering)
  "They offered the {slot(offering)} to the {slot(jealous)}."
    + " {in_common(shared)}, and so there was a {outcome.name}."
}

fn in_common(shared: [Feature]) -> Text {
  match shared.map(feature => Text(feature.name)) {
    [] => "The two had nothing in common"
    [only] => "Both were {only}, but that was all"
    names => "Both were {joined(names)}"
  }
}

// The festival, taboo or curse. `used` has the craft's two things.
pub fn legacy(craft: Craft, outcome: Outcome, offering: Thing, used: (Thing, Thing)) -> Text {
  (offered, first, second) = (slot(offering), slot(used.0), slot(used.1))
  match (craft, outcome) {
    (:cooking, :peace) => "Every year there is a festival, when they cook the {second} over the {first} on the shore, and send out the first helping with the {offered}. The dish comes back washed."
    (:cooking, :truce) => "It holds while they keep the taboo: nobody may mention the {offered} while cooking the {second} over the {first}. Cooks think of nothing else."
    (:cooking, :feud) => "Back came the {offered}, with a curse: cook the {second} over the {first}, and all you will taste is the {offered}, wet. The cooking has been the worse for it ever since."
    (:courting, :peace) => "Every year there is a festival, when the unmarried dress up as the {offered}, wade out with the {first}, and listen for an answer like the {second}. Some of them get one."
    (:courting, :truce) => "To this day it is taboo to give the {first}, or to answer like the {second}, within sight of the {offered}. That is why so much of it is done in the dark."
    (:courting, :feud) => "The curse is that whoever brings the {first} calls the beloved “my {offered}” by mistake, and is answered like the {second} with a cold. Courting has been the worse for it ever since."
    (:travel, :peace) => "Every year there is a festival, when they ride right round the world on the {first}, with the {second} to steer by and the {offered} in the best seat. The [sea] lies flat for it."
    (:travel, :truce) => "The price is a taboo: whoever meets the {offered} on the way must get down from the {first}, beg pardon of the {second}, and go home and start again."
    (:travel, :feud) => "Under the curse, whoever rides on the {first} and steers by the {second} arrives, after great hardship, back at the {offered}. Travel has been the worse for it ever since."
  }
}

pub const closing_heading = "How they live with the sea"

// One for each number of feuds, from none to three.
pub const closings: List<Text> = [
  "So nothing down there wishes them harm now, or not out loud. They build with their doors toward the [sea], and the children paddle, and whoever goes by at dusk says good night to the water. What sank is still sunk. But it is asked after.",
  "So they live with the [sea] as you would with a large family. Two of those below are on speaking terms and one is not, and there is a stretch of shore where everybody lowers their voice. They think that this is not bad, for a world.",
  "So they live with one eye on the [sea]. They have two enemies down there and one friend, of a sort, and there is no telling from the ripples which is coming. They wash quickly, and in pairs.",
  "So they have moved to the very middle of the [curd], and they build with their backs to the [sea]. Nothing goes right, and they always know whose fault it is, which is a comfort. Underneath, three things lie awake, and have never felt so needed.",
]
