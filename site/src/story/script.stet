// The lines that frame the churning. Any slot may come out single or plural, so no line gives one a
// pronoun or a "was".

pub const opening = "Before there was anything to speak of, there was the [sea], and it was white."
  + " Over it was the [sky], and on it was [foam], and a little [curd]. In it stood two [gods], with a [churn] and a [rope]."

pub const apology =
  "I have no other words than those, until they make me some. You must forgive me."
    + " Far off, [birds group] [birds moved] by, and that is as near as I can say it."

pub const ordinals: List<Text> = [
  "first", "second", "third", "fourth", "fifth", "sixth",
  "seventh", "eighth", "ninth", "tenth", "eleventh", "last",
]

// One for each turn.
pub const churnings: List<Text> = [
  "[left] pulled, and [right] pulled back. The [sea] thickened, and the [curd] gathered into something you could stand on.",
  "They had not meant to make anything. They pulled again, to see if it had been an accident.",
  "They churned until the [rope] made a noise like the [drums sound] of [drums].",
  "“Faster,” said [left]. “I am,” said [right]. Overhead, [birds group] [birds moved] past.",
  "By now the [curd] was wide enough to get lost on, and the [gods] had blisters the size of [peaches].",
  "They quarreled over whose turn it was, and the quarrel turned the [churn] by itself.",
  "[right] fell asleep and went on pulling, and dreamed of [horses group].",
  "Again [birds group] [birds moved] over, a little lower. Neither of the [gods] looked up.",
  "They churned so deep that the bottom of the [sea] woke, with a [wolves sound] as of [wolves].",
  "[left] wept from tiredness, and the tears came down like [rain group].",
  "The [rope] had worn as thin as a promise. “Two more,” said [right], who could count that far.",
  "They pulled for the last time, gently, the way you would carry [honey].",
]

// Each of these brings in the name of the thing that was caught.
pub const namings: List<Text> = [
  "Then there was a new word in the world:",
  "As for what was kept, now I can say it:",
  "The catch was shaken, and a name fell out:",
  "Then I found a word under my tongue:",
  "What stayed was given a name, still wet:",
]

// Each of these follows the two things that weren't kept.
pub const sinkings: List<Text> = [
  "sank, and will not come again.",
  "went down together, turning over slowly.",
  "slipped under while nobody was looking.",
  "sank. It is no use asking for them.",
  "waited a moment, politely, and went under.",
  "went back to the bottom, and took their names with them.",
  "sank, and the white closed over them.",
  "are down there still.",
  "sank without a sound, and I never learned what to call them.",
  "went under. Some nights you can feel the lack.",
  "were let go, and have never forgiven it.",
  "sank so far that even I am forgetting them.",
]

pub const waking = "Then the [rope] broke. [left] and [right] sat down in the [sea] up to their"
  + " cheeks, and slept. What had dried under their fingernails fell off and stood up, and that was"
  + " people. They looked about, and saw that this was all there was going to be."

pub const farewell = "That is the world, and there is no more of it. But every year, when the cold"
  + " came, the people stopped what they were doing and looked up, and over them [birds moved]"
  + " [birds group]."

pub const last_line_with_birds = "And I, who had waited so long for the word, said it all day."
pub const last_line_without_birds = "You may have another word for that. We never felt the need."
