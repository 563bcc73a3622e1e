// Everything that can exist, and what each thing is like.

// Each feature's name is the adjective that the narrator uses for it.
pub type Feature =
  | living
  | walking
  | gliding
  | hatching
  | rooted
  | wandering
  | falling
  | coiling
  | swift
  | slow
  | fierce
  | strong
  | nocturnal
  | singing
  | loud
  | sweet
  | nourishing
  | high
  | tall
  | huge
  | small
  | long
  | round
  | hollow
  | countless
  | weightless
  | sharp
  | hard
  | soft
  | shaggy
  | wet
  | hot
  | cold
  | shining
  | white
  | yellow
  | red
  | green
  | blue
  | painted

// A thing's most telling features come first. Links and saved myths name a thing by its row, so a
// new one goes at the end.
pub table Thing | features: [Feature] {
  birds         | [:singing, :gliding, :high, :weightless, :blue, :hatching, :swift, :countless, :living]
  fish          | [:gliding, :wet, :shining, :cold, :nourishing, :hatching, :swift, :countless, :living]
  sun           | [:hot, :shining, :round, :high, :yellow, :huge, :fierce, :wandering]
  moon          | [:shining, :nocturnal, :round, :high, :white, :cold, :wandering, :slow]
  stars         | [:shining, :nocturnal, :countless, :small, :high, :white, :sharp]
  clouds        | [:wandering, :high, :soft, :white, :weightless, :wet, :gliding, :huge]
  rain          | [:falling, :wet, :countless, :small, :high, :blue, :cold]
  lightning     | [:swift, :shining, :loud, :sharp, :high, :hot, :fierce, :long, :falling]
  wind          | [:wandering, :weightless, :swift, :loud, :cold, :coiling, :strong]
  rainbow       | [:painted, :high, :long, :shining, :weightless, :wet, :huge]
  snow          | [:cold, :falling, :white, :soft, :countless, :weightless, :slow]
  fire          | [:hot, :red, :shining, :fierce, :weightless, :yellow, :nocturnal]
  mountains     | [:huge, :tall, :hard, :rooted, :sharp, :cold, :high, :slow]
  rivers        | [:coiling, :wet, :long, :blue, :wandering, :strong, :singing]
  salt          | [:sharp, :white, :hard, :small, :countless, :nourishing]
  pearls        | [:round, :shining, :hard, :white, :small, :wet]
  trees         | [:green, :tall, :rooted, :living, :hard, :slow, :strong]
  grass         | [:green, :rooted, :soft, :countless, :small, :living, :shaggy]
  flowers       | [:painted, :sweet, :rooted, :soft, :small, :living, :red]
  barley        | [:nourishing, :yellow, :rooted, :countless, :shaggy, :living, :tall]
  peaches       | [:sweet, :round, :soft, :nourishing, :red, :falling, :yellow]
  mushrooms     | [:nocturnal, :rooted, :soft, :round, :small, :nourishing, :living, :red]
  honey         | [:sweet, :slow, :yellow, :wet, :shining, :nourishing]
  drums         | [:loud, :hollow, :round, :red, :strong]
  bells         | [:singing, :hollow, :hard, :shining, :yellow, :loud]
  boats         | [:hollow, :gliding, :wandering, :wet, :hard, :strong, :long]
  whales        | [:huge, :singing, :wet, :gliding, :blue, :slow, :living, :wandering]
  serpents      | [:coiling, :long, :fierce, :cold, :hatching, :gliding, :green, :living]
  bees          | [:small, :sharp, :singing, :yellow, :sweet, :weightless, :countless, :living]
  moths         | [:nocturnal, :weightless, :soft, :painted, :small, :hatching, :living]
  horses        | [:swift, :walking, :strong, :shaggy, :tall, :wandering, :living]
  cattle        | [:slow, :walking, :nourishing, :strong, :soft, :white, :living]
  tigers        | [:fierce, :painted, :walking, :sharp, :red, :shaggy, :swift, :living]
  tortoises     | [:slow, :hard, :round, :walking, :hollow, :hatching, :green, :living]
  frogs         | [:singing, :wet, :green, :small, :cold, :hatching, :nocturnal, :living]
  wolves        | [:fierce, :singing, :shaggy, :nocturnal, :walking, :sharp, :wandering, :living]
  sea           | [:wet, :huge, :white, :loud, :cold]
  sky           | [:high, :weightless, :blue, :huge]
  foam          | [:white, :soft, :small, :countless, :weightless, :round]
  rope          | [:long, :coiling, :strong, :yellow, :shaggy]
  curd          | [:soft, :yellow, :nourishing, :rooted]
  churn         | [:tall, :hard, :rooted, :loud, :hollow]
  gods          | [:living, :walking, :fierce, :hot, :loud]
}

// These are there before the first turn, so that the narrator has something to start from.
pub const first_things: List<Thing> = [:sea, :sky, :foam, :curd, :churn, :rope, :gods]

pub fn Thing.is_creatable(self) -> Bool {
  claim result == (self is not (:sea | :sky | :foam | :curd | :churn | :rope | :gods))

  not first_things.has(self)
}

pub fn creatable_things() -> List<Thing> { Thing.all.filter(thing => thing.is_creatable()) }

pub fn Thing.has(self, feature: Feature) -> Bool {
  claim result == any own in @features { own == feature }

  @features.has(feature)
}

// So all of a creatable thing's features together are enough to tell it from any other.
pub proof fn has_a_feature_of_its_own(thing: Thing, other: Thing) {
  require thing.is_creatable(), other != thing
  claim not thing.features.all(feature => other.features.has(feature)) by { cases thing, other }
}

// How many features the two things have in common.
pub fn shared_count(a: Thing, b: Thing) -> Int {
  // This goes by the list of all features, so it's false if a row of the table has one twice.
  claim result == Feature.all.count(feature => a.features.has(feature) and b.features.has(feature))

  prove has_no_repeats(a.features) by { cases a }
  proof counts_agree(a.features, Feature.all, b.features)
  a.features.count(feature => b.has(feature))
}

// The features that the two things have in common, in the first one's order.
pub fn shared_features(a: Thing, b: Thing) -> List<Feature> {
  claim result.size == shared_count(a, b)

  a.features.filter(feature => b.has(feature))
}

// Gives "gliding, wet, shining".
pub fn in_words(features: [Feature]) -> Text { features.map(feature => feature.name).join(", ") }

pub spec fn has_no_repeats<T: Exact>(items: [T]) -> Bool { items.all_distinct(item => item) }

// Counting along a row gives the same as counting along a longer list that has all of the row.
proof fn counts_agree(row: [Feature], all: [Feature], other: [Feature]) {
  require has_no_repeats(row), has_no_repeats(all), every feature in row { all.has(feature) }
  claim row.count(feature => other.has(feature))
    == all.count(feature => row.has(feature) and other.has(feature))

  from_row = row.filter(feature => other.has(feature))
  from_all = all.filter(feature => row.has(feature) and other.has(feature))
  pigeonhole(from_row, feature => feature, from_all)
  pigeonhole(from_all, feature => feature, from_row)
}
