// What comes of courting with each thing. No line brings in any other thing that can be created.
import ../rules/things { Thing }

// This follows “The lover came with the …”.
pub table giving(thing: Thing) -> Str {
  :birds     => "They flew off with the message, and delivered it to everyone."
  :fish      => "It was a slippery gift, and both had to hold on to it. That is how holding hands began."
  :sun       => "It was too much, too soon. But nobody has ever forgotten it."
  :moon      => "Everyone promises it, but this one went and got it."
  :stars     => "They were given one a night, so that there would always be a reason to come back."
  :clouds    => "“It looks like you,” said the lover, and for a moment it did."
  :rain      => "It was carried in both hands, running, and one drop arrived. It was enough."
  :lightning => "It struck once, and that was that."
  :wind      => "It was handed over in a sigh. Lovers have been passing it about ever since."
  :rainbow   => "It was tied in a bow, which was easy, as it was halfway there."
  :snow      => "It was gone by the time it was unwrapped, and so they had to talk."
  :fire      => "It had to be fed every day or it would die, which was the point."
  :mountains => "They could not be lifted, so the beloved had to move there."
  :rivers    => "They were combed and plaited, and worn down to the ankles."
  :salt      => "It was a small gift, and it made the rest of life taste of something."
  :pearls    => "“This began as an irritation,” said the lover, “like you.” It worked."
  :trees     => "They were given very small, with the words, “Wait with me.”"
  :grass     => "It was spread out flat, and the lover said, “Shall we sit?”"
  :flowers   => "They were dead in three days, and it was agreed that this was somehow the point."
  :barley    => "It meant, “I can feed you,” which has never been bettered."
  :peaches   => "They were eaten on the spot, from both sides, until the noses met."
  :mushrooms => "“These are probably the safe ones,” said the lover, and that was the first trust."
  :honey     => "They shook hands on it, and have not been able to part."
  :drums     => "“This is what it is like in here,” said the lover, pointing to the ribs."
  :bells     => "They were tied on at the ankle, so as to hear the other coming home."
  :boats     => "“There is room for two,” said the lover, “if nobody stands up.”"
  :whales    => "There was nowhere to put them, but nobody could say that it wasn't enough."
  :serpents  => "They were worn round the neck, and tightened if you thought of anyone else."
  :bees      => "It hurt, and it was sweet, and the beloved said, “Yes, that is how I feel.”"
  :moths     => "They were swallowed by accident, and lovers have felt them in the stomach ever since."
  :horses    => "The beloved got on one, and was back in only three years."
  :cattle    => "The families counted them twice, and declared that it was true love."
  :tigers    => "Nobody has ever refused."
  :tortoises => "“By the time they have run away,” said the lover, “I may love you less.”"
  :frogs     => "The beloved kissed one to be polite, and nothing happened, and they both laughed."
  :wolves    => "They were small then, and slept on the beloved's feet. Their children still do."
  :sea or :sky or :foam or :rope or :curd or :churn or :gods => ""
}

// This follows “The answer was learned from the …”.
pub table answering(thing: Thing) -> Str {
  :birds     => "It went up at the end, like a question, and the answer was yes."
  :fish      => "It was all in the lips, with no sound. We call that kissing."
  :sun       => "It was simply to turn up every morning."
  :moon      => "It was to show a little more each night, and then to take it all back."
  :stars     => "It was a wink, kept up for years."
  :clouds    => "It was vague, and could be taken for anything. It was taken for yes."
  :rain      => "It was a soft tapping, all night, until someone was let in."
  :lightning => "It was one look, and the noise came later."
  :wind      => "It was a low whistle, and it is still not thought polite."
  :rainbow   => "It was to blush in seven colors, in order."
  :snow      => "It was to say nothing, softly, until everything looked different."
  :fire      => "It was a crackle and a leap, and it spread to the neighbors."
  :mountains => "It was to say the last thing that the other had said, a little later."
  :rivers    => "It went on and on, and wandered, and got there in the end."
  :salt      => "It was to cry a little, and to let the other taste it."
  :pearls    => "It was to keep the mouth shut for seven years, and then say one perfect thing."
  :trees     => "It was to stand near, for a long time, and slowly lean."
  :grass     => "It was one blade between the thumbs, and a terrible squeal. They were married by dusk."
  :flowers   => "It was to open, very slowly, and hope."
  :barley    => "It was a bow, and then another bow, and a dry little whisper."
  :peaches   => "It was to go soft and pink, and to drop."
  :mushrooms => "It was to say nothing all day, and in the morning to be everywhere."
  :honey     => "It was slow and sweet, and it got into everything."
  :drums     => "It had one note, but it was meant."
  :bells     => "It was the same word twice, high and low, and the whole valley came to the wedding."
  :boats     => "It was to rock a little, and then to come alongside."
  :whales    => "It lasted nine hours, and someone on the far side of the world said yes as well."
  :serpents  => "It was a long, slow sway, without blinking."
  :bees      => "It was a dance, with a waggle, that gave exact directions."
  :moths     => "It was to go round and round, and to bump into the other's face."
  :horses    => "It was a toss of the hair and a snort, and then running away, not too fast."
  :cattle    => "It was a long look through the eyelashes, and one low syllable."
  :tigers    => "It was to keep very still for a long time, and then pounce."
  :tortoises => "It was to come out a very little, and then a little more."
  :frogs     => "It was to swell up and say the same thing all night. It has never failed."
  :wolves    => "It was sung from two hills, far apart, until the hills were closer."
  :sea or :sky or :foam or :rope or :curd or :churn or :gods => ""
}
