# Reviews

## 2027-01-09, at ce3435e

One small bug, and no panic. Everything was tried on the built page, in Chromium.

### The bug

**A god can be called Cows, so the narrator names a thing that was never kept.**
- Input: with `4242-` saved, name the gods Cows and Fishes. Churn, and keep the second card, which
  sinks the cattle.
- Right answer: the form refuses both names, as it does Cow, Cattle and Fish. SPEC.md says that the
  narrator never names a creatable thing before it's kept. README.md refuses the nouns "single or
  plural", and allows only words that hint at a thing. These are the plain plurals of the narrator's
  own "cow" and "fish", and the project's word list in `story/giveaways.tests` counts both.
- What it did: it saved `4242.Cows.Fishes-9`, and told "Cows pulled, and Fishes pulled back" while
  neither existed. Rains, Snows and Grasses are taken too, and so is the link
  `?myth=4242.Cows.Apsu-5bc6hgy8v1325231v8`.

### For the owner to decide

These are gaps that README.md names or allows. Each was seen, and could hurt someone.

1. **A tab that's still running the page from before names can wipe out a named myth** (limit 5).
   Leave a tab open on 270a01c, and publish today's page. In a new tab, name the gods and keep three
   things. The old tab now shows a fresh sea, and one choice there replaces the named myth in both
   tabs, with no question, notice or copy. A rollback would serve that same old page. When the limit
   was settled, no version of the page could bring this about.
2. **A present can't be made for Pearl or River** (README.md's open question). The ticket allows any
   word of 2 to 12 letters, but the form refuses Pearl, as it does all of the narrator's nouns.
3. **New sea appears just where Churn your own was, and loses names unasked.** With
   `4242.Tiamat.Apsu-` saved, open a friend's link and tap **Churn your own** twice, 0.45 s apart.
   Your names and their sea are gone. A quick double click is safe, and so is a myth with a choice in
   it. The ticket does allow **New sea** to lose names without asking.
4. **The settled limits 1 to 4 behave as they're described.** The one that loses most is 2: with
   storage full, a reload took back three choices, though a notice had said that they weren't saved.

### What was tried, and was right

- 600 whole myths, opened by link and compared with a separate model: no true name early, the two
  nearest things in the names on the cards and in Words, no sunk name given again, and the grudges,
  outcomes and closing verse. In 60 of them the gods were renamed, and no other word changed.
- Names at the edges of the rule, odd spaces and letters, Cancel, Escape, and a reload with the form
  open. Links that were cut short, edited, too long, or had tracking parameters.
- A whole named myth played from a subfolder, with its two links, its copied story and its picture.
- Double clicks and taps on the form's buttons, on **New sea** and on a bubble, and a click outside
  the form that lands on a card. None made a choice.
- Two tabs, Back and Forward with a dialog open, a page that comes back from the browser's cache, a
  browser that was killed three times, and one that allows no storage.
- Ten screens at 19 sizes from 280 to 1920 pixels wide, in dark mode and with the widest names.

## 2027-01-09, again, at 31b44c1

One more small bug, and no panic. This review looked where the one above didn't: at a hidden tab, the
rope, the keyboard, the picture, the browser's settings, and how the story reads. The code hasn't
changed since that one, so its findings still stand.

### The bug

**On coming back from another tab, a click on the bare rope keeps a thing that's still under the sea.**
- Input: with `2-` saved, press **Churn the sea**, and go to another tab before the bubbles come. Come
  back five seconds later, and within 0.4 s click the rope, halfway from the churn to the right god's
  hands. That's (805, 690) in the picture's units.
- Right answer: nothing is kept while the bubble can't be seen. README.md says that a choice "is made
  only on purpose", and that no press counts "until the bubbles have risen (0.75 s)". In a tab that
  stayed in front, the same click 0.35 s into the rising keeps nothing.
- What it did: the cards were there, but the bubbles only began to rise when the tab came back. At the
  click the canvas showed rope and waves in that place. The page kept the drums, sank the pearls and
  the fish for good, and saved `2-x`. It did so in all seven tries, from 0.1 to 0.6 s after the return.

### For the owner to decide

README.md allows each of these, or doesn't speak of it.

1. **On a phone, a second tap makes a choice that can't be undone.** The tiles appear under the finger,
   and are guarded for only 0.4 s. With `4242-5wt6xdy4l1ra` saved, at 390 by 664, tap **Let the gods
   rest** twice, 0.5 s apart: the people cook over the bells. Taps 0.3 s apart are safe. Six impatient
   taps on **Churn the sea**, at the slower pace, keep the middle card in the same way.
2. **What was just caught can seem to rise again,** since a kept thing's card name stays free. In
   `?myth=533395-73qxorsihcg9qcxsghri7`, "Meshuma caught the churn tortoises", and they're trees. In the
   very next verse the churn tortoises come up again, Haddani catches them, and they're drums. A caught
   name rose again in 157 of 1,000 myths.
3. **Two cards of one offer can have the same two words, swapped.** `755726-` offers "the churn gods"
   and "the god churns". That happened in 180 of the 1,000. The drawings and features tell them apart,
   but a card's name for a screen reader has neither: it's just "Keep the churn gods".
4. **"For once, you would have been right" can be said twice,** even in two paragraphs running, as in
   `?myth=951138-bschip4egkvabhsagcp4k`. It takes only meeting two needs in the usual way.

### What was tried, and was right

On the built page, in Chromium. Touch, the browser's settings and translation were only emulated.

- The rope: letting go outside the canvas, two mouse buttons, two fingers, and hauling on after the
  bubbles come. A scroll that starts on a bubble, and closing an explanation over a bubble or a card.
- A whole myth by keyboard, Enter and Space held down, and a name typed through an input method.
- Whole myths by touch on four phone screens, two of them sideways, and the longest names that I found
  on cards at 280 pixels. Forced colors, reduced motion, doubled text, a translated page, and printing.
- Six saved pictures, among them the most crowded land and sky of the 1,000 myths. Without a GPU the
  download mostly took a second, but sometimes seven, with no sign that it was coming.
- Playing over plain HTTP, where the page still says that it has copied the link and the story.
- A killed browser that reopens on a friend's link, in three tabs, or just after **New sea**. Nothing
  was lost, though an older state can show for about 0.2 s. Memory stayed flat over four idle minutes.

Apart from the page, the 1,000 stories were told by `stet eval` and searched for unfilled blanks,
doubled words and a wrong "a" or "an", and had none. `stet test --js` passes.
