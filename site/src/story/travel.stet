// What comes of traveling with each thing. No line brings in any other thing that can be created.
import ../rules/things { Thing }

// This follows “They rode on the …”.
pub table riding(thing: Thing) -> Str {
  :birds     => "It took four hundred to lift a grandmother, and she told them the way."
  :fish      => "They went one under each foot, and learned to hold their breath."
  :sun       => "It goes only west, so nobody has ever come back to complain."
  :moon      => "They sat in the curve of it, and had to get off when it filled."
  :stars     => "They stepped from one to the next, and did not look down."
  :clouds    => "They sank in to the waist, and got off wherever it wore through."
  :rain      => "They climbed it hand over hand, a little faster than it fell."
  :lightning => "They arrived before they had said goodbye, and a little scorched."
  :wind      => "They held out their arms and leaned. The thin ones got there first."
  :rainbow   => "The first half is a hard climb, and the second half is the best thing in life."
  :snow      => "They sat down and were at the bottom. All their towns are downhill."
  :fire      => "They went very fast, hopping, and could never go back the same way."
  :mountains => "They go a finger's width a year, but the view is good the whole way."
  :rivers    => "They lay on their backs and were taken. Everyone now lives at the mouth."
  :salt      => "They rode it a grain at a time, and arrived thirsty."
  :pearls    => "They stood on a great many, and left at once in all directions."
  :trees     => "They climbed one, bent it over, and let go."
  :grass     => "They lay down on a slope of it, and rolled."
  :flowers   => "They held on to the seeds, and waited for someone to sneeze."
  :barley    => "They were passed along the top of it, from ear to ear, like gossip."
  :peaches   => "They hollowed out the biggest and rolled off in it, eating the walls."
  :mushrooms => "They sat on the spot overnight, and by morning were a little higher up."
  :honey     => "They are still quite near, and you can talk to them if you like."
  :drums     => "They ran on top of them, backward, and everyone knew that they were coming."
  :bells     => "They clung on and swung, and let go at the right moment."
  :boats     => "It was so easy that they suspected a trick."
  :whales    => "The top is wet and the inside is dark, and you may choose."
  :serpents  => "They got on at the tail and walked to the head, and they were there."
  :bees      => "Each traveler wore a beard of them, and was carried by the chin."
  :moths     => "They travel by night, very softly, and arrive with holes in their clothes."
  :horses    => "The ground poured by, and they shouted for no reason."
  :cattle    => "It is no quicker than walking, but you have someone to talk to."
  :tigers    => "It is a splendid way to travel, and nobody has found out how to get off."
  :tortoises => "Those who set out were babies, and they arrived as ancestors."
  :frogs     => "They travel in short bursts, and bite their tongues."
  :wolves    => "They ran all night in single file, and nobody was left behind."
  :sea or :sky or :foam or :rope or :curd or :churn or :gods => ""
}

// This follows “They steered by the …”.
pub table steering(thing: Thing) -> Str {
  :birds     => "So they have two homes, and are always leaving one."
  :fish      => "Everyone turned at the same instant, and nobody knew who had decided."
  :sun       => "They walked one way all morning and back all afternoon, and slept at home."
  :moon      => "It kept pace with every one of them, and each felt chosen."
  :stars     => "They picked the one that kept still, and it has never let them down."
  :clouds    => "They followed the one shaped like home, until it was shaped like something else."
  :rain      => "Wherever they arrived, people said that they had brought the weather."
  :lightning => "They saw the whole way for an instant, and then argued about it in the dark."
  :wind      => "They kept it at their backs, and so every journey was a success."
  :rainbow   => "They made for the foot of it. They are getting very close."
  :snow      => "They followed some footprints, which grew more numerous each time round."
  :fire      => "They walked toward a small red dot, and there was always someone sitting by it."
  :mountains => "They walked toward the blue one, and when they got there it was brown."
  :rivers    => "They always took the easy way, and were thought wise."
  :salt      => "They dropped a trail of it on the white, and were never seen again."
  :pearls    => "They set one down and went where it rolled."
  :trees     => "They went from this one to that one, and so on. It is still the best way."
  :grass     => "They went wherever it looked greener, and have not stopped."
  :flowers   => "They went with their eyes shut, nose first."
  :barley    => "They went the way that it leaned, and planted more, and it leaned on."
  :peaches   => "They threw the pits ahead of them, and walked to wherever those came up."
  :mushrooms => "They followed them faithfully, round and round the ring."
  :honey     => "They let it drip and went the way it ran, with a great deal of time to think."
  :drums     => "They put the loudest in front, and this is still how leaders are chosen."
  :bells     => "They walked until they could not hear them, and called that abroad."
  :boats     => "They let an empty one go, and swam after it."
  :whales    => "They put their heads under, and went toward the low note."
  :serpents  => "That is why no road is straight."
  :bees      => "They went in a perfectly straight line, through whatever was there."
  :moths     => "They went toward anything bright, and it was usually a mistake."
  :horses    => "They let them have their heads, and were taken straight to something to eat."
  :cattle    => "They went out in the morning and came home at night, and felt well traveled."
  :tigers    => "They watched which way those went, and took the other."
  :tortoises => "They were never in any danger of losing sight of them."
  :frogs     => "They went from puddle to puddle, and call a dry day being lost."
  :wolves    => "They followed at a distance, and so did those, and it has been a long circle."
  :sea or :sky or :foam or :rope or :curd or :churn or :gods => ""
}
