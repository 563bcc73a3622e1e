# Before There Were Birds

Two gods churn a white sea. At each of twelve turns three things rise, and you keep one and let the
others sink forever. The narrator has words only for what you've kept, so without birds an arrow of
geese becomes a school of sky fish, and that's what is drawn crossing the sky. Then people arrive,
and have to cook, court and travel with your twelve things.

- Drag the rope to and fro, or press **Churn the sea**. Then pick a bubble or its card. A screen
  reader gives a card's made-up name and its three features.
- Until you've kept something, **Name the gods** lets you call them what you like.
- In the story, red words are true names and blue ones are made up. To see what a blue one stands
  for, point at it, tap it, or Tab to the story and press ← or →. **Words** lists what exists, and
  what each sunk thing is called now.
- Your myth is saved in the browser. At the end you can copy a link or the story, or save the picture.
- If you wish to go on from there, press **Something stirs below**. What sank bears a grudge.

It's written in Stet, whose pages are experimental, and it has been tried only in Chromium.

    stet run --watch                  # serves it at http://127.0.0.1:8080 (needs Node 22.15 or later)
    stet prove --thorough
    stet test --thorough --scripts    # needs Chromium, and Python for the script in test/
    stet release                      # writes the site to site/dist

## Settled limits

1. **Only the name on a thing's card sinks with it.** Its later names stay free, since keeping them
   back would change the stories behind old links. In sea 161, Words lists the sunk fish as "sea
   mushrooms" after the first turn, and the moon rises as "the sea mushroom" at the third (`161-v4`).
2. **A choice stands even if the browser won't save it.** A notice says so and the myth goes on, and
   the next save that works has every choice. A reload before then offers again what sank.
3. **Any tab may choose.** Browsers have no lock on this storage, so if two tabs choose within a few
   milliseconds, one choice is lost and both tabs then show the other.
4. **The first sea isn't saved until something is chosen, or its gods are named.** A reload before
   then brings other gods and another offer, as **New sea** would.
5. **A saved myth that can't be read isn't kept aside.** The next save replaces it unasked. Only an
   edit by hand, or a later version of the page, could leave one.
6. **Someone who taps slowly does choose.** The page can't know what a tap meant, so it goes by the
   rule below. Taps in one place that are 0.75 s apart or more will choose what comes up under them.
7. **A god can't be called Pearl, Moon or River,** though real people are, since the narrator would
   name a thing before it's kept. Words that only hint at a thing or contain its name, such as Sunny,
   Luna, Robin, Snake or Wolfgang, are allowed.
8. **Some words come round again.** A kept thing's card name may rise again as another thing. Two
   cards may have the same words swapped, as "the churn gods" and "the god churns" do in sea 755726.
   "For once" may be said twice. Mending those would change the stories behind shared links.

## When a press chooses

A choice can't be undone, and the cards, bubbles and tiles appear under the pointer. So:

- **There's time to see them.** A card or a bubble can't be chosen for its first 0.75 s, or a tile for
  its first 0.4 s. Time while the page is hidden doesn't count. A press that begins too soon chooses
  nothing, however long it's held.
- **A run of quick taps chooses nothing.** That's any tap or click that comes less than 0.75 s after
  the one before, and within 40 CSS pixels of it. The one before may have been on anything, and may
  itself have been ignored. Each is measured as it's lifted. The later clicks of what the browser
  calls a double click choose nothing either. Keys are no part of a run.

## Naming the gods

Until the first thing is kept, your own myth has a button at the top, **Name the gods**. It
opens a form with the two present names, the left god's first.

- **A name** is one word of 2 to 12 letters from A to Z. Spaces around it are dropped, and it's written
  with a capital first and the rest small. The two must differ. If one won't do, the form stays open
  and says which and why, and neither changes.
- **It isn't a creatable thing's.** The form refuses the narrator's own nouns for the 36 things, the
  ordinary English plural of each, such as Cows or Fishes, and Goose and Geese.
- **Only the names change.** Each god keeps the same look and description, and the myth is offered,
  told and drawn as it would have been.
- **They're saved at once,** with their sea, and are fixed once something is kept. If another tab
  changes the myth while the form is open, the form renames nobody, and a notice says why.
- **They travel in the link,** after the sea's number, as in `4242.Tiamat.Apsu-5bc6hgy8v1325231v8`.
  A link whose names the form couldn't have given is refused. A visitor can't change them.
- **A myth that was saved with a plural such as Cows,** before those were refused, goes on with its
  sea and all its choices. Both gods get their invented names back. A link with one is refused.
- **Gods who have their two invented names** count as never renamed, and their link has no names.
- **New sea** brings invented names again, and asks first if the gods have been named.

## What sank bears a grudge

After the sixth need, your own myth has a button beside the keepsakes, **Something stirs below**.
Three sunk things then trouble the people in turn: their cooking, their courting and their travel.

- **Who bears it.** The sunk thing that shares most features with the craft's two things, added up.
  A tie goes to the one that sank first, and then to the one whose card came first. No thing bears
  two grudges, so a craft passes over those that trouble an earlier one.
- **The trouble.** A verse says when the thing sank and under what name, what it's called now if that
  differs, and what it does to the craft's two things. Each of the 36 has a trouble of its own.
- **The offering** is any kept thing that hasn't served for a need or an offering. It's a choice like
  the others, and adds its letter to the link. The offered thing still exists, and keeps its name.
- **What comes of it.** If the two share three features or more, a peace and a festival. If two, a
  truce and a taboo. Otherwise a feud and a curse. A closing verse goes by the number of feuds.
- **The picture and Words** show a jealous thing once its verse is told, and then what came of it.
- **A myth is finished** once its needs are met, with no offerings or with three. Only then does it
  have keepsakes, or open from a link. The new verses follow "Ever since", and nothing before them
  changes. A visitor can't go on with someone else's myth.

## The rules

The proofs are about the rules and the story, and they hold for a myth from an edited link too. What
the page shows of them is only tested. A myth's *code* is the short text that's saved, and that goes
in its link.

**The narrator never names a creatable thing before it has been kept.**
- Proved: the narrator looks up a thing's true words only if that thing exists, and each verse's
  narrator knows just what had been kept and what had sunk at that moment.
- Proved: no name that's given to a god is one of the narrator's two nouns for a creatable thing,
  such as Cow and Cattle, or the English plural of the first, such as Cows.
- Only tested: that Goose and Geese are refused too, that a turn's verse doesn't use its new word
  until it announces it, that no fixed line and no other thing's words let a name slip, and that none
  slips into the Story, the Words, the cards, what a screen reader says of them, or an explanation.

**A missing thing is described through the existing things that share the most features with it.**
- Proved: every missing thing has a name, which is built from the words of two different existing
  things. No existing thing shares more features with it than the nearer of them, and no third thing
  shares more than the other. Each feature that two things share in the table counts once.
- Proved: any adjective in its name is one of its own features, and the names never run out. At any
  one moment, no two missing things have the same adjectives and the same two things in the same
  order. So "fish foam" and "foam fish" can stand for different things.
- Only tested: putting those words together, that no two things come out in the same words at one
  moment, the features that an explanation lists, and how a tie for second place is settled.

**Anything allowed to sink is never offered again.**
- Proved: three different things rise at each of twelve turns, and then nothing does. Keeping one
  sinks the other two and nothing else. All 36 things rise, and none rises twice.
- Proved: no choice takes back an earlier one, and nothing that has sunk is ever an option.
- Only tested: that the cards and bubbles show the offer, and that a link to an unfinished myth is
  refused.

**A choice is forever, and is made only on purpose.**
- Proved: every myth comes back from its code just as it was, with its gods' names. One that was saved
  with a name that's now refused comes back with its sea and every choice, and the rules for saving
  guard it like any other.
- Proved: only a choice, naming the gods or **New sea** changes the saved myth, and only the cards,
  the tiles and the bubbles make a choice.
- Proved: the rule for saving a choice adds just that choice to the myth that the tab was showing,
  and refuses if a different myth has been saved since.
- Proved: the rule for saving a new sea won't replace a myth that has a choice in it, or gods who
  have been named, unless that very myth has been given up, which takes a yes to a question.
- Only tested: that the page saves choices, names and new seas by their rules, starting from the
  newest saved code, and that a yes gives up the myth that it was asked about.
- Only tested: that a reload, a second tab or a browser that was killed shows what was saved.
- Only tested: that it takes a press to choose, that none counts until the bubbles have risen (0.75 s)
  or the tiles have been there for 0.4 s, and that the later clicks of a double click choose nothing.
  That last test leaves out the bubbles.
- Only tested: that those times leave out any while the page is hidden, that a run of quick taps in
  one place chooses nothing, and that a key still does.
- Not guaranteed: a choice can be lost if the browser won't save it, or if two tabs choose at the same
  instant (limits 2 and 3). A whole myth can be lost to a version of the page that can't read it
  (limit 5), as the one from before names can't read a myth that has them.

**When a thing sinks, the name on its card sinks with it.** For the rest of that myth, no other thing
is offered or spoken of under that name. One that would have been is named from the same two things,
and gets an adjective. Single and plural are one name, but any change of adjectives, or swapping the
two things, makes another. The thing that sank may still go by its old name, or get a new one. What
was said before it sank stays as it was said.
- Proved: once a thing has sunk, no other thing is given the parts of the name that it rose under:
  the same adjectives, and the same two things in the same order.
- Only tested: that the card shows that name, that it doesn't come back in the words themselves, and
  that no verse changes once told.

**The people use only what you kept.**
- Proved: once the churning is over, they may meet each of the six needs with anything that was kept
  and hasn't served yet, and with nothing else. There's always something to choose.
- Proved: the story looks up each need's custom by the thing that met that need.
- Only tested: the words of the customs, and that none brings in another creatable thing.

**A thing with a grudge stays sunk.** It's never an option, and never gets its true name.
- Proved: each jealous thing has sunk, doesn't exist and isn't an option. No offering changes the
  sea, or who bears the grudges.
- Proved: its verse is told with the words that there were when it rose and those that there are now,
  and its true name isn't among either.
- Only tested: that its old name and its new one each come from the right moment, and that no line of
  the script, and nothing on the page, gives its true name.

**Every myth has three different grudges, and each ends as the shared features say.**
- Proved: once the needs are met there are always three different jealous things, and each is the one
  that the scores and the rule for ties pick out.
- Proved: each grudge is judged by the offering that was made for its craft. Three shared features or
  more make a peace, two a truce and fewer a feud, and the story picks its lines by that outcome.
- Only tested: the words of those lines, the features that they list, which closing verse is told,
  what Words and the picture show, and that neither shows a grudge or an outcome early.

**Only what was kept is offered up, and nothing serves twice.**
- Proved: the people may offer anything that was kept and hasn't served for a need or an offering,
  and nothing else. There's always something to offer, and never a fourth offering.
- Proved: a myth counts as finished after 18 choices or 21, and at no other time.
- Only tested: that the keepsakes and links go by that, that a visitor can't go on, and that a myth
  with no offerings has the very story that it had before there were grudges.

**Naming the gods changes their names, and nothing else.**
- Proved: two typed names are taken if, and only if, each is 2 to 12 letters once it's trimmed,
  neither is on the list of refused words, and they differ in more than case. Each name has the
  letters that were typed for that god, with a capital first and the rest small.
- Proved: the rule for saving names keeps the saved sea, and refuses if something has been kept or a
  different myth has been saved since. No choice changes the names, and a new sea has none given.
- Proved: a myth's gods have the names that were given, or else the invented ones, and the looks and
  descriptions that their sea gave them.
- Only tested, on a few names: that the list refuses nothing but the words for creatable things.
- Only tested: the form and its messages, that the names from the form are the ones that are saved
  and told, and that the offers, the rest of the story and the picture are unchanged.
- Only tested: that a link tells its maker's story, that a visitor has no button, and that gods with
  their invented names have the old link.

A line of the script has blanks for the names of things. That each blank can be filled is checked
whenever the line is told, and the tests tell them all.

Nothing about the picture is proved. Tests read back a few of its pixels.

## What the brief left open

- Seven things exist from the start, so that the narrator can speak at all: the sea, the sky, foam,
  curd, the churn, the rope and the gods. The people can't use those.
- The creatable things are the 36 in `rules/things.stet`. Other words, such as "supper", are free.
- The page's title isn't the narrator's, so it may say "Birds". Drawings and features may give a
  missing thing away too, since you have to know what you're choosing.
- If two things are equally near, the newer comes first. For second place, the one that adds more
  wins. If two missing things come to the same name, one of them gets an adjective, or
  several if need be.
- The fish rise in the first two turns and the birds in the last. The rest is chance.
- **New sea** starts another myth, in which everything can rise again and every name is free. It asks
  first if something has been chosen or the gods have been named, in any tab. If another tab does
  either while the question is open, a yes sinks nothing, and a notice says why.
- **Something stirs below** isn't a choice, and isn't saved. The keepsakes go while its question
  shows, and a reload before the first offering brings them back.
- A jealous thing's name is explained like any other, by the two things most like it and the features
  that they share. If one of those can be offered, that's a clue for whoever looks.
- In the picture a peace is a gold, frilled wave with a heart, a truce is a smooth blue one with a
  boundary post, and a feud is a red, jagged one with a crack.
- An open explanation closes if the myth changes under it, as it may by a link or in another tab.

## The code

In site/src, `rules/` has the rules and their claims, `rules/proofs/` their lemmas, `story/` the
narrator and the script, `art/` the sketches, `picture/` the canvas and `views/` the markup.
`game.stet` holds the state, `presses.stet` follows the pointer's presses, and `app.stet` has the
claims about the whole page.

The page uses Stet's look, icons, dialog, list_keys, tabs, toasts and tooltips. It leaves out
widgets/shortcuts, since Tab and Enter reach every choice.
