// What a jealous thing does to the people. No line brings in any thing that can be created, but
// for that one and the craft's two.
import ../rules/needs { Craft }
import ../rules/things { Thing }
import ./narrator { slot }

pub table heading(craft: Craft) -> Str {
  :cooking  => "What troubled their cooking"
  :courting => "What troubled their courting"
  :travel   => "What troubled their travel"
}

// Each of these ends on a “something”, so that it can be an “it” whatever it's called.
pub table stirring(craft: Craft) -> Str {
  :cooking  => "I said that there was no more of the world. I meant on top. The smell of supper went down through the [sea], and woke something."
  :courting => "Then the lovers sat on the shore and said what lovers say, and every word was overheard by something."
  :travel   => "Last, the travelers went by, talking of all the places they had been, right over the head of something."
}

pub table complaint(craft: Craft) -> Str {
  :cooking  => "“I would have been good at supper,” it said."
  :courting => "“Nobody ever said that about me,” it said."
  :travel   => "“I have only ever been down,” it said."
}

pub table folk_and_event(craft: Craft) -> (Str, Str) {
  :cooking  => ("cooks", "supper")
  :courting => ("lovers", "wedding")
  :travel   => ("travelers", "journey")
}

// `used` has the craft's two things.
pub fn trouble(jealous: Thing, craft: Craft, used: (Thing, Thing)) -> Text {
  (folk, event) = folk_and_event(craft)
  deed = mischief(jealous, "the {slot(used.0)}", "the {slot(used.1)}", folk, event)
  "From under the [sea], the {slot(jealous)} {deed}"
}

// Any of the three things may come out single or plural, so none gets a pronoun or a "was".
fn mischief(jealous: Thing, one: Str, other: Str, folk: Str, event: Str) -> Text {
  match jealous {
    :birds => "set up a [birds sound] an hour before anyone wished to wake, and took {one} and {other} a scrap at a time, for a nest. The {folk} began every {event} half asleep, and with something in their hair."
    :fish => "breathed on {one} and {other}, until the {folk} could not keep hold of either. Every {event} slipped through their fingers, and after three days it began to smell."
    :sun => "rose every night on the wrong side of the floor, and scorched {one} and {other} from beneath. The {folk} had their shadows on the ceiling, and got through each {event} one foot at a time."
    :moon => "began to pull. Twice a day {one} went out, farther than the {folk} could wade, and twice a day {other} came in, under the door. No {event} could be begun without a table of times."
    :stars => "pricked small holes in {one} and {other}, and looked through. The {folk} joined up the holes, and read there that it was a bad day for a {event}. It always was."
    :clouds => "sent up a gray sulk, which sat on {one} and would not be moved. The {folk} felt about in it for {other}, and found each other's noses. More than one {event} was finished by the wrong people."
    :rain => "fell upward, and got in under {one}, and soaked {other} on the side that the {folk} had not thought to cover. Roofs only kept the wet in. Every {event} was put off until it cleared."
    :lightning => "struck upward, at {one} and at {other}, and then at the same places again, to show that it could be done. The {folk} spent every {event} lying flat and counting."
    :wind => "let out one long sigh, which carried {one} to where {other} had been, and {other} to nobody knew where. Whatever the {folk} said during a {event} was heard in the next village, and taken badly."
    :rainbow => "sucked the color out of {one}, and then out of {other}, beginning with the red. Every {event} was so gray that the {folk} could not be sure, afterward, whether it had happened."
    :snow => "sent up a silence, in small cold pieces. It settled on {one}, and made {other} a smooth lump among other lumps. The {folk} began each {event} by digging, and ended it by counting their toes."
    :fire => "licked up through the cracks, having found nothing down there that would burn. Smoke came out of {one}, and {other} went black at the corners. Every {event} ended with the {folk} in a line, passing buckets."
    :mountains => "shrugged, and put a slope on everything. Away went {one}, with {other} close behind and the {folk} after both. Every {event} was uphill from then on, and what looked like the top never was."
    :rivers => "wore through the floor, and came out between {one} and {other}. Whichever the {folk} wanted was on the far bank, and nobody could step into the same {event} twice."
    :salt => "wept, and the weeping soaked up into {one} and dried in a crust on {other}. It found every small cut that the {folk} had. No {event} got far before they all went off for a drink."
    :pearls => "slipped one piece of grit into {one}, and a second into {other}. The {folk} could not find it, and could think of nothing else. They went through every {event} with their mouths shut, growing hard round a grievance."
    :trees => "grew the wrong way up, and the roots came out through the floor. Some took hold of {one}, and some went clean through {other}. Any {folk} who stood still during a {event} had to be dug out in the spring."
    :grass => "came up through {one} on the first day, and through {other} on the second, and on the third between the toes of the {folk}. Every {event} had to be mown first, and again halfway through."
    :flowers => "sent up a yellow dust, so sweet that it was plainly meant to hurt. Nobody could go near {one} without weeping, or near {other} without a sneeze. The {folk} came out of every {event} with their eyes swollen shut."
    :barley => "went sour with waiting, and the fumes came up. Soon {one} could not keep straight, and {other} had to be put to bed. The {folk} thought that every {event} had gone splendidly, until they were told about it in the morning."
    :peaches => "went soft with grief, and it was catching. A bruise came out on {one}, and a fur on {other}. The {folk} found that a {event} was not ready, and not ready, and then a day too late."
    :mushrooms => "put out pale threads, and said nothing. One morning a thumb went straight through {one}, and {other} had a frill. The {folk} saw things during every {event}, and stopped to talk to them."
    :honey => "seeped up, taking a year about it, and stuck {one} to {other}. The {folk} who went to pull the two apart are there as well. A {event} that was begun in youth was a thing to leave to your children."
    :drums => "beat on the underside of the world. Every blow made {one} jump, and {other} jump a little late. The {folk} could not help keeping step, and marched right through each {event} and out the other side."
    :bells => "struck thirteen, at all hours. It put a crack in {one} and a shiver in {other}. The {folk} left every {event} in the middle, and hurried off to a funeral that nobody was having."
    :boats => "got a line round {one} and {other}, and towed both a little farther out each night. The ground took to going up and down, and the {folk} spent every {event} leaning over the side."
    :whales => "opened wide, and in went {one}, and {other}, and several of the {folk}. All came back three days later, from a great height. After that nobody could attend to a {event}, for watching the floor."
    :serpents => "told {one} what {other} had been saying, and then went round and did it the other way. The {folk} could not get the two into one room, and every {event} ended by swallowing its own beginning."
    :bees => "sent up a sting for {one} and a sting for {other}, and both swelled to twice the size and would not be touched. The {folk} got through every {event} at a run, flapping."
    :moths => "ate a small hole in {one}, and a small hole in {other}, and then enlarged on the subject. Whenever the {folk} got out their best for a {event}, it was mostly edges."
    :horses => "kicked all night, as if the world were a door. At every kick {one} shied, and {other} bolted. Each {event} ran away with the {folk}, and came home without them."
    :cattle => "leaned, and always just where the {folk} wanted to be. A great wet tongue came up for {one}, and {other} came back chewed. Every {event} that had been got through came up again, and had to be got through twice."
    :tigers => "did nothing at all, but did it directly beneath {one}. Then four long scratches were found on {other}. The {folk} counted themselves before and after every {event}, and the sums never agreed."
    :tortoises => "got under {one} and {other}, and set off with both, too slowly for anyone to object. Wherever the {folk} caught up to, it was a little farther on. A {event} got half done, and then half of the rest, and so on."
    :frogs => "sent up a jelly with eyes in it. It got into {one} and all over {other}, and in a week it had legs. When the {folk} had something solemn to say about a {event}, it was in their throats too."
    :wolves => "[wolves moved] round and round beneath {one}, with a [wolves sound] that came up through the feet, and each night dragged {other} nearer the edge. The {folk} cried for help during every {event}, so often that nobody came."
    :sea | :sky | :foam | :rope | :curd | :churn | :gods => ""
  }
}
