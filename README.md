# Before There Were Birds

Two gods churn a white sea. At each of twelve turns three things rise, and you keep one and let the
others sink forever. The narrator has words only for what you've kept, so without birds an arrow of
geese becomes a school of sky fish, and that's what is drawn crossing the sky. Then people arrive,
and have to cook, court and travel with your twelve things.

- Drag the rope to and fro, or press **Churn the sea**. Then pick a bubble or its card.
- In the story, red words are true names and blue ones are made up. Point at a blue one, or tap it,
  to see what it stands for. **Words** is the whole vocabulary.
- Your myth is saved in the browser. At the end you can copy a link or the story, or save the picture.

It's written in Stet, whose pages are experimental, and it has been tried only in Chromium.

    stet run --watch                  # serves it at http://127.0.0.1:8080 (needs Node 22.15 or later)
    stet prove --thorough
    stet test --thorough --scripts    # the page tests need Chromium
    stet release                      # writes the site to site/dist

## The rules

**The narrator never names a creatable thing before it has been kept.**
- Proved: the narrator's words for a thing are looked up only if it exists in the sea that the
  narrator was given.
- Only tested: that each verse is given the sea of its own moment, that no fixed line lets a name
  slip, and that the page shows no such name. The tests use a word list of their own.

**A missing thing is described through the existing things that share the most features with it.**
- Proved: its name is built from two different existing things. No existing thing shares more
  features with it than the nearer of them, and no third thing shares more than the other.
- Proved: any adjective in its name is one of its own features, and no two missing things are given
  the same two things and adjectives at one moment.
- Only tested: counting the shared features (for every pair), turning a name into words, that no two
  things come out in the same words at one moment, and that there's always a name left to give.

**Anything allowed to sink is never offered again.**
- Proved: keeping a thing sinks the rest of its offer and nothing else, no choice brings back what
  has sunk, and no offer or list of options includes it.
- Only tested: that twelve turns offer all 36 things once each, and that a reload, a second tab or
  an edited link doesn't undo a choice.

**When a thing sinks, the name on its card sinks with it.** For the rest of that myth, no other thing
is offered or spoken of under that name. One that would have been is named from the same two things,
and gets an adjective. Single and plural are one name, but a different adjective, or one more or
less, makes another. The thing that sank may still go by its old name, or get a new one. What was
said before it sank stays as it was said.
- Proved: a turn records the name that each newly sunk thing had, and keeps all the earlier records.
  No thing is given a name that's recorded for another.
- Only tested: that the narrator is taken through every turn, that the recorded name is the one on
  the card, that it doesn't come back in the words themselves, and that no verse changes once told.

**The people use only what you kept.**
- Proved: whatever they've used for a need was kept, and never sank.
- Only tested: that no thing serves twice, that the story tells of the right one, and that no custom
  brings in another creatable thing.

Nothing about the picture is proved. Tests read back a few of its pixels.

## What the brief left open

- Seven things exist from the start, so that the narrator can speak at all: the sea, the sky, foam,
  curd, the churn, the rope and the gods. The people can't use those.
- The creatable things are the 36 in `rules/things.stet`. Other words, such as "supper", are free.
- The page's title isn't the narrator's, so it may say "Birds". Drawings and features may give a
  missing thing away too, since you have to know what you're choosing.
- If two things are equally near, the newer comes first. For second place, the one that adds more
  wins. If two missing things come to the same name, one of them gets an adjective, or
  several if need be.
- The fish rise in the first two turns and the birds in the last. The rest is chance.
- **New sea** starts another myth, in which everything can rise again and every name is free.

## The code

In site/src, `rules/` has the rules and their claims, `story/` the narrator and the script, `art/`
the sketches, `picture/` the canvas and `views/` the markup. `game.stet` holds the state.

The page uses Stet's look, icons, dialog, tabs, toasts and tooltips. It leaves out widgets/shortcuts,
since Tab and Enter reach every choice.
