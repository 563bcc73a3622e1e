// A second opinion on what counts as naming a thing. It's kept apart from the narrator's own words,
// and is stricter, since "starry" would give the stars away too.
import ../rules/things { Thing, creatable_things }

table giveaways(thing: Thing) -> Str {
  :birds     => "bird birds birdsong goose geese"
  :fish      => "fish fishes fishy fished fishing"
  :sun       => "sun suns sunny sunlight sunlit sunrise sunset"
  :moon      => "moon moons moonlight moonlit"
  :stars     => "star stars starry starlight"
  :clouds    => "cloud clouds cloudy"
  :rain      => "rain rains rainy rained raining"
  :lightning => "lightning"
  :wind      => "wind winds windy"
  :rainbow   => "rainbow rainbows"
  :snow      => "snow snows snowy"
  :fire      => "fire fires fiery flame flames"
  :mountains => "mountain mountains"
  :rivers    => "river rivers"
  :salt      => "salt salts salty salted"
  :pearls    => "pearl pearls pearly"
  :trees     => "tree trees"
  :grass     => "grass grasses grassy"
  :flowers   => "flower flowers flowery"
  :barley    => "barley"
  :peaches   => "peach peaches"
  :mushrooms => "mushroom mushrooms"
  :honey     => "honey honeyed"
  :drums     => "drum drums drummed drumming"
  :bells     => "bell bells"
  :boats     => "boat boats"
  :whales    => "whale whales"
  :serpents  => "serpent serpents snake snakes"
  :bees      => "bee bees"
  :moths     => "moth moths"
  :horses    => "horse horses horseback"
  :cattle    => "cattle cow cows"
  :tigers    => "tiger tigers"
  :tortoises => "tortoise tortoises"
  :frogs     => "frog frogs"
  :wolves    => "wolf wolves"
  :sea or :sky or :foam or :rope or :curd or :churn or :gods => ""
}

// The creatable things that a text names.
pub fn named_in(text: Str) -> List<Thing> {
  var letters = ""
  for byte in text.lower_ascii().bytes {
    letters.push(if byte is 'a'..='z' { byte } else { ' ' })
  }

  words = Set.of(letters.words().list())
  creatable_things().filter(thing => giveaways(thing).words().list().any(word => words.has(word)))
}

expect named_in("“Starry,” said the COW's cousin.") == [Thing.stars, Thing.cattle]
expect named_in("It had been a start.").is_empty()
