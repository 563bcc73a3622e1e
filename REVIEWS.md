# Reviews

## 2027-01-09, at ce3435e

One small bug, and no panic. Everything was tried on the built page, in Chromium.

### The bug

**A god can be called Cows, so the narrator names a thing that was never kept.**
- Input: with `4242-` saved, name the gods Cows and Fishes. Churn, and keep the second card, which
  sinks the cattle.
- Right answer: the form refuses both names, as it does Cow, Cattle and Fish. SPEC.md says that the
  narrator never names a creatable thing before it's kept. README.md refuses the nouns "single or
  plural", and allows only words that hint at a thing. These are the plain plurals of the narrator's
  own "cow" and "fish", and the project's word list in `story/giveaways.tests` counts both.
- What it did: it saved `4242.Cows.Fishes-9`, and told "Cows pulled, and Fishes pulled back" while
  neither existed. Rains, Snows and Grasses are taken too, and so is the link
  `?myth=4242.Cows.Apsu-5bc6hgy8v1325231v8`.

### For the owner to decide

These are gaps that README.md names or allows. Each was seen, and could hurt someone.

1. **A tab that's still running the page from before names can wipe out a named myth** (limit 5).
   Leave a tab open on 270a01c, and publish today's page. In a new tab, name the gods and keep three
   things. The old tab now shows a fresh sea, and one choice there replaces the named myth in both
   tabs, with no question, notice or copy. A rollback would serve that same old page. When the limit
   was settled, no version of the page could bring this about.
2. **A present can't be made for Pearl or River** (README.md's open question). The ticket allows any
   word of 2 to 12 letters, but the form refuses Pearl, as it does all of the narrator's nouns.
3. **New sea appears just where Churn your own was, and loses names unasked.** With
   `4242.Tiamat.Apsu-` saved, open a friend's link and tap **Churn your own** twice, 0.45 s apart.
   Your names and their sea are gone. A quick double click is safe, and so is a myth with a choice in
   it. The ticket does allow **New sea** to lose names without asking.
4. **The settled limits 1 to 4 behave as they're described.** The one that loses most is 2: with
   storage full, a reload took back three choices, though a notice had said that they weren't saved.

### What was tried, and was right

- 600 whole myths, opened by link and compared with a separate model: no true name early, the two
  nearest things in the names on the cards and in Words, no sunk name given again, and the grudges,
  outcomes and closing verse. In 60 of them the gods were renamed, and no other word changed.
- Names at the edges of the rule, odd spaces and letters, Cancel, Escape, and a reload with the form
  open. Links that were cut short, edited, too long, or had tracking parameters.
- A whole named myth played from a subfolder, with its two links, its copied story and its picture.
- Double clicks and taps on the form's buttons, on **New sea** and on a bubble, and a click outside
  the form that lands on a card. None made a choice.
- Two tabs, Back and Forward with a dialog open, a page that comes back from the browser's cache, a
  browser that was killed three times, and one that allows no storage.
- Ten screens at 19 sizes from 280 to 1920 pixels wide, in dark mode and with the widest names.
