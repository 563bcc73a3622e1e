// What's told of each thing when it's kept. These lines speak of other things on purpose, since
// most of those will be missing.
import ../rules/things { Thing }

pub table lore(thing: Thing) -> Str {
  :birds     => "They went straight up, as if they had been promised it, and began at once to explain the [sun] to everyone."
  :fish      => "They wriggled loose and went back in, but they kept the name. They hang in the white like [stars], saying one round word."
  :sun       => "It was too hot to hold, so it was thrown. It is still going over, and it ripens the [peaches] on the way."
  :moon      => "It had a thumbprint on it, which never came off. Each month it is nibbled away by [moths group]."
  :stars     => "[left] tried to count them and sneezed. They stuck where they hit, and the [frogs] took to [frogs sound] at them."
  :clouds    => "They would not keep one shape. They practiced being [mountains], and then [cattle], and then they wandered off."
  :rain      => "It was hung up to dry, and has been coming down ever since. After it come the [mushrooms], and sometimes the [rainbow]."
  :lightning => "It bit [right] and was gone. It comes back now and then to look for the tallest of the [trees], with a noise like [drums]."
  :wind      => "Nobody saw it, but everybody's hair knew. It goes about combing the [barley] and bullying the [boats]."
  :rainbow   => "It was the first thing that was no use at all, and the [gods] were very proud. The [flowers] stole from it shamelessly."
  :snow      => "It lay down on everything and asked for quiet. Only the [wolves] wrote on it."
  :fire      => "It was born hungry. It licked [left] like a friend and then ate [trees group], and it is not sorry."
  :mountains => "They were set down for a moment, and could never be lifted again. They wear the [snow], and the [rivers] ran away from them."
  :rivers    => "They were homesick at once. All day they run back to the [sea], twisting like [serpents group]."
  :salt      => "[right] tasted it, and suddenly everything else had been dull. The [cattle] came a long way for one lick."
  :pearls    => "Each began as a small annoyance, and was slept on. They are the [moon] for those who cannot reach."
  :trees     => "They put one foot down and their arms up, and there they stand, waiting for the [birds]."
  :grass     => "It was trodden on directly, and did not mind. Across it [horses moved] [horses group]."
  :flowers   => "They opened their mouths, and color came out instead of noise. The [bees] understood every word."
  :barley    => "It came up with its beard already grown. It bows to the [wind] and drinks the [rain], and expects the worst."
  :peaches   => "[left] bit one, and had to sit down. They blush on the side that has seen the [sun]."
  :mushrooms => "They arrived in the night and would not say from where. In bad weather the [frogs] sat under them."
  :honey     => "It took nine days to get it off [right]'s fingers. It is what the [sun] would be with more patience, and the [bees] took the credit."
  :drums     => "They were empty, and made a great deal of it. At the first beat, [tigers group] [tigers moved] out of hiding."
  :bells     => "Each had one tongue and one thing to say. They said it so well that the [whales] answered."
  :boats     => "They were holes in the [sea] that could be moved about. They follow the [stars], and beneath them [fish moved] [fish group]."
  :whales    => "It took both [gods] to lift one, and they put it straight back. They sing very low, and breathe out the [clouds]."
  :serpents  => "They were all neck. One swallowed the [moon], and you could watch the lump go along."
  :bees      => "They were already late for something. They went off to rob the [flowers], and hid the [honey] where it hurts to look."
  :moths     => "They were made of dust and longing. They fell in love with the [fire], and nobody could talk them out of it."
  :horses    => "They stood trembling for one breath, and then they invented far away. The [wind] tried to keep up, over the flattened [grass]."
  :cattle    => "They looked at the [gods] for a long time, chewing. They are still thinking it over, knee deep in the [grass]."
  :tigers    => "[right] held on too tightly, and the finger marks still show. They go through the [trees] like the [fire] with manners."
  :tortoises => "They set off at once, and will be here soon. They believe that they are young [mountains]."
  :frogs     => "They could not decide between wet and dry, and they argue it every night. They claim to be in charge of the [rain]."
  :wolves    => "They looked round for someone to miss. They settled on the [moon], and told the [mountains] all about it."
  :sea or :sky or :foam or :rope or :curd or :churn or :gods => ""
}
