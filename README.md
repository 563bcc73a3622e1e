# Before There Were Birds

This web page makes a creation myth with you. Two gods churn a white sea. At each of twelve turns
three things rise, and you keep one and let the others sink forever. The narrator has words only for
what you've kept, so without birds an arrow of geese becomes a school of sky fish. Then people
arrive, and have to cook, court and travel with your twelve things. You end with a drawn world, and
a story in its own peculiar vocabulary.

## Running it

The page is written in Stet, whose pages are experimental, and it has been tried only in Chromium.

    stet run --watch                  # serves it at http://127.0.0.1:8080 (needs Node 22.15 or later)
    stet prove --thorough             # proves the claims
    stet test --thorough --scripts    # needs Chromium, and Python for the script in test/
    stet release                      # writes the site to site/dist

To see a finished myth, open <http://127.0.0.1:8080/?myth=3-bw4l78eqghsxwg74lq>. It's called The
Book of the Sky Fish. At its first churning the fish have no name yet, so the story says:

> Up came the wandering sky foam, the sea gods and the nocturnal god foam.
>
> Pakkira caught the sea gods. The wandering sky foam and the nocturnal god foam sank. It is no use
> asking for them. Then I found a word under my tongue: fish.

The birds sink in this myth, so it says of the people that "over them swam a school of sky fish".

## Making a myth

1. If you like, press **Name the gods** before you keep anything.
2. Drag the rope to and fro, or press **Churn the sea**. Then pick a bubble or its card. Do that
   twelve times.
3. Press **Let the gods rest**, and pick a tile for each of the people's six needs.
4. Take your keepsakes: you can copy a link, copy the story or save the picture.
5. If you wish to go on, press **Something stirs below**, and make three offerings to what sank.

In the story, red words are true names and blue ones are made up. To see what a blue one stands for,
point at it, tap it, or Tab to the story and press ← or →. **Words** lists what exists, and what
each sunk thing is called now. A screen reader gives a card's made-up name and its three features.

## The rules

### The sea and the people

- Seven things exist from the start, so that the narrator can speak at all. They are the sea, the
  sky, foam, curd, the churn, the rope and the gods.
- The creatable things are the 36 in `rules/things.stet`. Each rises just once, so nothing that
  sinks is offered again. The fish rise in the first two turns and the birds in the last, and the
  rest is chance.
- The people may meet a need, or make an offering, with any kept thing that hasn't yet served for
  either. They can't use the first seven things.

### The narrator's words

- **The narrator never names a creatable thing before it's kept.** Other words, such as "supper",
  are free. The page's title isn't the narrator's, so it may say "Birds". Drawings and features may
  give a missing thing away too, since you have to know what you're choosing.
- **A missing thing is named from the two existing things that share the most features with it.** If
  two are equally near, the newer comes first. For second place, the one that adds more wins. If two
  missing things come to the same name, one of them gets an adjective, or several if need be.
- **The name on a card sinks with its thing.** For the rest of that myth, no other thing is offered
  or spoken of under it. One that would have been is named from the same two things, and gets an
  adjective. The thing that sank may still go by its old name, or get a new one.
- Single and plural are one name, but any change of adjectives makes another. So does swapping the
  two things, and "fish foam" and "foam fish" can stand for different things.
- Each verse has the words of its own moment, and never changes once it's told.
- An open explanation closes if the myth changes under it, as it may by a link or in another tab.

### When a press chooses

A choice can't be undone, and only a press on a card, a bubble or a tile makes one. Those appear
under the pointer, so two rules guard them.

- **There's time to see them.** A card or a bubble can't be chosen for its first 0.75 s, or a tile
  for its first 0.4 s. Time while the page is hidden doesn't count. A press that begins too soon
  chooses nothing, however long it's held.
- **A run of quick taps chooses nothing.** That's any tap or click that comes less than 0.75 s after
  the one before, and within 40 CSS pixels of it. The one before may have been on anything, and may
  itself have been ignored. Each is measured as it's lifted. The later clicks of what the browser
  calls a double click choose nothing either. Keys are no part of a run. The page can't know what a
  tap meant, so someone who taps more slowly does choose whatever comes up under them.

### Saving and links

- A myth's *code* is the short text that's saved in the browser, and that goes in its link. It has
  the sea's number, any names that the gods were given, and a letter for each choice or offering, as
  in `4242.Tiamat.Apsu-5bc6hgy8v1325231v8`.
- Every choice is saved at once. It's refused if another tab has saved a different myth meanwhile.
- A myth is *finished* once its needs are met, with no offerings or with three. Only then does it
  have keepsakes, or open from a link.
- A link leaves your own myth alone. A visitor can't go on with someone else's myth, or name its
  gods.
- **Old links and saved myths go on working,** and tell the same story. The exception is a god with
  a name such as Cows, which the page once allowed. A link with one is refused. A saved myth with
  one keeps its sea and all its choices, and both gods get their invented names back.
- **New sea** starts another myth, with invented gods, in which everything can rise again and every
  name is free. It asks first if something has been chosen or the gods have been named, in any tab.
  If another tab does either while the question is open, a yes sinks nothing, and a notice says why.

### Naming the gods

Until the first thing is kept, **Name the gods** opens a form with the two present names, the left
god's first. After that they're fixed.

- A name is one word of 2 to 12 letters from A to Z. Spaces around it are dropped, and it's written
  with a capital first and the rest small. The two must differ. If one won't do, the form stays open
  and says which and why, and neither changes.
- A name can't be one of the narrator's nouns for a creatable thing, the ordinary English plural of
  one, such as Cows or Fishes, or Goose or Geese. That rules out Pearl, Moon and River, though real
  people have those names. Words that only hint at a thing or contain its name are allowed, such as
  Sunny, Luna, Robin, Snake and Wolfgang.
- A link is refused if the form couldn't have given its names.
- Only the names change. Each god keeps the same look and description, and the myth is offered, told
  and drawn as it would have been.
- The names are saved at once, with their sea. If another tab changes the myth while the form is
  open, the form renames nobody, and a notice says why.
- Gods who have their two invented names count as never renamed, so their link has no names.

### What sank bears a grudge

After **Something stirs below**, three sunk things trouble the people's crafts in turn: their
cooking, their courting and their travel. Those verses follow "Ever since". Pressing the button
isn't a choice, and isn't saved. The keepsakes go while its question shows, and a reload before the
first offering brings them back.

- The *jealous* thing is the sunk one that shares most features with the craft's two things, added
  up. A tie goes to the one that sank first, and then to the one whose card came first. No thing
  bears two grudges, so a craft passes over those that trouble an earlier one.
- It stays sunk, so it's never an option and never gets its true name. Its made-up name is explained
  like any other, which may be a clue to what to offer.
- Its verse says when it sank and under what name, what it's called now if that differs, and what it
  does to the craft's two things. Each of the 36 things has a trouble of its own.
- An offering is a choice like the others. The offered thing still exists, and keeps its name.
- If the jealous thing and the offering share three features or more, there's a peace and a
  festival. Two make a truce and a taboo, and fewer make a feud and a curse. A closing verse goes by
  the number of feuds.
- The picture and Words show a jealous thing once its verse is told, and then what came of it. A
  peace is a gold, frilled wave with a heart, a truce is a smooth blue one with a boundary post, and
  a feud is a red, jagged one with a crack.

## Limits

The owner has settled each of these, and no question is open.

1. **Some words come round again,** and mending that would change the stories behind shared links.
   - A sunk thing's later names stay free. In sea 161, Words lists the sunk fish as "sea mushrooms"
     after the first turn, and the moon rises as "the sea mushroom" at the third (`161-v4`).
   - A kept thing's card name may rise again as another thing.
   - Two cards of one offer may have the same words swapped, as "the churn gods" and "the god
     churns" do in sea 755726.
   - "For once" may be said twice.
2. **A choice stands even if the browser won't save it.** A notice says so and the myth goes on, and
   the next save that works has every choice. A reload before then offers again what sank.
3. **Two tabs can choose at the same instant.** Browsers have no lock on this storage, so if they
   choose within a few milliseconds, one choice is lost and both tabs then show the other.
4. **The first sea isn't saved until something is chosen, or its gods are named.** A reload before
   then brings other gods and another offer.
5. **A saved myth that can't be read isn't kept aside.** The next save replaces it unasked. Only an
   edit by hand, or a later version of the page, could leave one. For example, the version from
   before gods could be named can't read a myth that has names.

## What's proved, and what's only tested

The proofs are about the rules and the story, and they hold for a myth from an edited link too. What
the page shows of them is only tested. Nothing about the picture is proved, and tests read back a
few of its pixels. That each blank in a line of the script can be filled is checked whenever the
line is told, and the tests tell them all.

**The sea and the people.** It's proved that three different things rise at each turn, that keeping
one sinks just the other two, and that all 36 rise once. It's proved that the people's options are
just those that the rules give, that there's always one until the third offering, and that each
need's custom is looked up by the thing that met it. The words of the customs are only tested.

**True names.** It's proved that the narrator looks up a thing's true words only if it exists, and
that each verse's narrator knows just what had been kept and what had sunk at that moment. It's only
tested that no fixed line, custom or other thing's words let a name slip, that a turn's verse
doesn't use its new word before announcing it, and that no verse changes once told.

**Made-up names.** It's proved that every missing thing has a name, built from the two nearest
existing things and from adjectives that are true of it, with each shared feature counted once. It's
proved that no other thing has those same parts at that moment, or gets the parts that a thing sank
under. Putting the parts into words is only tested, and so is that no two come out alike. So are the
features that an explanation lists, and how a tie for second place is settled.

**Presses.** It's proved that only the cards, the tiles and the bubbles make a choice, and that each
goes through the one function that judges a press. Its judgment is only tested, and the test of a
double click's later clicks leaves out the bubbles.

**Saving.** It's proved that no choice takes back an earlier one, that a myth is finished after just
18 choices or 21, and that every myth comes back from its code, even one that was saved with a name
that's now refused. It's proved that only a choice, a naming or **New sea** changes the saved myth.
The rules for saving a choice or names add just that, and refuse if a different myth has been saved
since. The rule for a new sea replaces choices or names only if that very myth was given up, which
takes a yes. It's only tested that the page gives those rules the newest code and the myth that it
asked about, and that a reload, a second tab or a killed browser shows what was saved. Which links
open, and that old ones tell the same story, is only tested too.

**The gods' names.** It's proved that two typed names are taken if, and only if, they have the right
letters and length, differ, and aren't on the list of refused words, and that each is written as the
rules say. It's proved that no given name is a creatable thing's noun or its English plural, that
names are refused once something is kept, that no choice changes them, and that the gods have the
names that were given and the looks and descriptions of their sea. Tests alone cover the form, Goose
and Geese, a few names that mustn't be refused, gods who have their invented names, and that nothing
else in the myth changes.

**Grudges.** It's proved that there are always three different jealous things, that each is the sunk
thing that the rules pick out, and that no offering changes them or the sea. It's proved that each
is told of with the words from when it rose and the words of now, that neither has its true name,
and that the story picks its lines by the right outcome for its own offering. Tests alone cover the
words of those lines, which of its names comes from which moment, the closing verse, and that
nothing shows a grudge or an outcome early.

## The code

The program is in site/src. A file's tests are beside it, in a `.tests` file.

- `app.stet` has the page and the claims about all of it. `game.stet` holds the myth that's being
  made, and which of the `phases.stet` it's in. `presses.stet` decides whether a press chooses.
- `rules/` has the rules of play in `things`, `sea`, `needs`, `myth` and `grudges`. A code is
  written and read in `codes`, and saved by the rules in `saving`. The true words are private to
  `words`. Made-up names come from `likeness` and `lexicon`, and `god_names` says what a god may be
  called. The longer proofs are in `rules/proofs/`.
- `story/` has the `narrator` and the lines that it tells. `story` joins the three parts, which are
  `turn_verses`, `need_verses` and `grudge_verses`.
- `art/` has the sketches, and `picture/` paints them on the canvas.
- `views/` has the markup, and its `gestures` follows the pointer on the canvas.

A subject that crosses files has a test file of its own, such as `saving.tests` and
`views/new_sea.tests`. The tests share the helpers in `playing.tests` and `story/reading.tests`, and
the myths in `samples.tests`.

The page uses Stet's look, icons, dialog, list_keys, tabs, toasts and tooltips. It leaves out
widgets/shortcuts, since Tab and Enter reach every choice.
