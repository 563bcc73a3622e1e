// What comes of cooking with each thing. No line brings in any other thing that can be created.
import ../rules/things { Thing }

// This follows “They cooked over the …”.
pub table over(thing: Thing) -> Str {
  :birds     => "They sat on supper until it was warm. Now and then it hatched."
  :fish      => "Nothing got hot, but everything got very clean."
  :sun       => "The tallest held supper up at noon, and that is why the tall are proud."
  :moon      => "It gives a very low heat. A stew takes a month, and comes out silver."
  :stars     => "Each one will toast a single crumb. A feast takes the whole night."
  :clouds    => "Everything was steamed, including the cooks."
  :rain      => "It all turned into soup. They have ninety words for soup."
  :lightning => "Supper is ready very suddenly. Cooks have no eyebrows."
  :wind      => "They held supper up until it was dry, and called that done."
  :rainbow   => "Red is the hottest. The blue end is for puddings."
  :snow      => "It burns if you hold it long enough, so they supposed that it was working."
  :fire      => "They burned the first supper, and have been proud of the recipe ever since."
  :mountains => "They found one with a temper, and insulted it at mealtimes."
  :rivers    => "They held supper under until it was smooth. It takes eleven years."
  :salt      => "They buried supper in it, and it kept. Some of the first supper is still there."
  :pearls    => "They rubbed two together until supper was faintly warm, and very grand."
  :trees     => "They laid supper in the branches and waited for autumn to turn it brown."
  :grass     => "They heaped it up until it sulked and grew warm inside."
  :flowers   => "They used the red ones, which look the hottest. Supper was raw, but it smelled lovely."
  :barley    => "They left it wet until it seethed, and drank that, and forgot about supper."
  :peaches   => "They are warm on one cheek in the afternoon. It is enough for a very small supper."
  :mushrooms => "Some of them glow. Supper is cold, but you can see it."
  :honey     => "They sank supper in it. It is not cooked, but it will never be any older."
  :drums     => "They laid supper on top, and beat it until it gave in."
  :bells     => "They rang them until supper was shaken warm. We still ring before meals."
  :boats     => "They rowed until they were hot, and held supper under their arms."
  :whales    => "They held supper over the spout, and caught it when it came down."
  :serpents  => "One bite and supper swells up hot. It is a matter of timing."
  :bees      => "They were made angry, in a ball, with supper in the middle."
  :moths     => "Each has been near something hot, and remembers a little."
  :horses    => "They sat on supper and rode hard. It is tender by evening."
  :cattle    => "They lie down warm and breathe on things. Everything tastes of patience."
  :tigers    => "They are always smoldering. Supper is done in a moment, and then so is the cook."
  :tortoises => "They are warm on top by afternoon. Supper is done when it has got to the far side of the yard."
  :frogs     => "Supper stayed cold and kept being lifted off, but it was well tossed."
  :wolves    => "They pant on it, in a ring. You get about a third of it back."
  :sea or :sky or :foam or :rope or :curd or :churn or :gods => ""
}

// This follows “They cooked the …”.
pub table eating(thing: Thing) -> Str {
  :birds     => "The whole village went quiet afterward, and so did the morning."
  :fish      => "They were delicious, and full of small reproaches."
  :sun       => "They took a thin slice each evening, and you can see the red where they cut."
  :moon      => "They eat it down to the rind, and then they wait for it to grow back."
  :stars     => "They crunch, and for an hour afterward you can see your own ribs glow."
  :clouds    => "They ate and ate, and stood up lighter than they had sat down."
  :rain      => "They ate it with their heads back, and nobody ever had to wash up."
  :lightning => "It is the quickest of meals, and your hair shows that you have had it."
  :wind      => "It is filling, but it does not stay, and it is rude when it goes."
  :rainbow   => "It has seven flavors, and the children leave the green."
  :snow      => "It cooked down to nothing, and they praised its lightness."
  :fire      => "It is best eaten young. They say that it is not very spicy, with tears running down."
  :mountains => "They began at the top. That is why the old ones are rounded."
  :rivers    => "They are eaten in one long slurp, and it is bad luck to bite."
  :salt      => "It needed nothing added."
  :pearls    => "They are swallowed whole, and are as good as new the next day."
  :trees     => "They eat one ring a year, and can tell you which years were good."
  :grass     => "It has to be chewed twice, which has made them thoughtful."
  :flowers   => "They are not filling, but a quarrel after supper smells wonderful."
  :barley    => "It was gray and thick and the same every day, and it made them who they are."
  :peaches   => "The juice ran to their elbows, and they have never got over it."
  :mushrooms => "The first cook died, the second saw the gods, and the third had a nice supper."
  :honey     => "They cooked it until it cracked, and that was the end of their teeth."
  :drums     => "They are mostly crust, and you can hear them for hours afterward."
  :bells     => "Only the tongue is tender. Afterward, everything you say carries for miles."
  :boats     => "They are tough, but they come in their own dish."
  :whales    => "They began on one in spring, and its owner has not yet noticed."
  :serpents  => "Every helping is the middle."
  :bees      => "It is the only dish that bites back, and the lips stay handsome for days."
  :moths     => "They taste of dust and old secrets, and flutter on the way down."
  :horses    => "They had to be caught first, so the people are thin and fast."
  :cattle    => "They apologized first, at length, and that was the first prayer."
  :tigers    => "It is not always clear, until the end, who is having whom."
  :tortoises => "It is slow food, and it goes on hiding."
  :frogs     => "They will not stay in, and you have to eat them on the way up."
  :wolves    => "It leaves you hungrier, and wanting to sing."
  :sea or :sky or :foam or :rope or :curd or :churn or :gods => ""
}
