@import "stet/look";

@palette { color: #b93a24; gray: warm }

:root {
  color-scheme: light;
  --font-sans: "Iowan Old Style", "Palatino Linotype", Palatino, Georgia, "Liberation Serif", serif;
  --font-heading: var(--font-sans);
  --font-size: 17px;
  --night: #171a40;
  --ink: #2b2140;
  --faded: #665c72;
  --paper: #f7eedb;
  --milk: #fffdf8;
  --rule: #dccba6;
  --gold: #f4bf45;
  --kept: #b2341d;
  --coined: #27579a;
}

body { background: var(--night); color: var(--ink) }

.page {
  display: grid;
  grid-template: "masthead book" auto "world book" minmax(0, 1fr) / minmax(0, 1fr) clamp(21rem, 32vw, 32rem);
  height: 100dvh;
  min-height: 34rem;
}

.masthead {
  grid-area: masthead;
  display: flex;
  align-items: center;
  gap: 1rem;
  padding: 0.5rem 1.25rem;
  color: var(--paper);
}

.masthead h1 { margin: 0 auto 0 0; font-size: 1.4rem; font-weight: 400; letter-spacing: 0.03em; color: inherit }

.hoard { display: flex; gap: 0.15rem; margin: 0; padding: 0; list-style: none }
.hoard li { width: 1.65rem; aspect-ratio: 1; margin: 0; padding: 0.15rem; border-radius: 50%; background: var(--paper) }
.hoard li:empty { background: rgb(255 255 255 / 0.3); scale: 0.25 }

.anew { flex: none; padding: 0.25rem 0.8rem; border: 1px solid rgb(255 255 255 / 0.4); border-radius: 2rem; color: inherit; font-size: 0.9rem; text-decoration: none }
.anew:hover { border-color: var(--gold); color: var(--gold) }
.anew:focus-visible { outline-color: var(--gold) }

/* The hoard is empty for as long as the gods can be named, so it gives up the room for that. */
.masthead:has(.name-gods) h1 { flex: none }
.masthead:has(.name-gods) .hoard { min-width: 0 }
.naming { width: 24rem }
.naming p { margin-bottom: 0 }

.world { grid-area: world; display: grid; grid-template: minmax(0, 1fr) auto / minmax(0, 1fr) }
.stage { position: relative }
.world canvas { position: absolute; width: 100%; height: 100%; touch-action: pan-y pinch-zoom; user-select: none }
.world canvas.can-haul { cursor: grab }
.world canvas.can-pick { cursor: pointer }

.figure { display: block; overflow: visible }
.kept { color: var(--kept); font-weight: 600 }
.coined { color: var(--coined) }

/* The dock keeps one height, so that the picture doesn't jump from phase to phase. */
.dock {
  display: grid;
  align-items: center;
  min-height: 10rem;
  padding: 0.6rem 1.25rem 0.8rem;
  border-top: 2px solid var(--ink);
  background: var(--milk);
}

.pause { display: flex; align-items: center; justify-content: center; gap: 1rem 2rem }
.news { flex: 0 1 36rem; font-size: 1.15rem; line-height: 1.45 }
.news.long .passage { font-size: 1rem; line-height: 1.4 }
.onward { display: grid; flex: none; gap: 0.4rem; text-align: center }
.onward small { color: var(--faded) }
.onward .primary { height: auto; min-width: 11rem; padding: 0.75rem 1.4rem; border-radius: 2rem; font-size: 1.15rem }
.keepsakes { display: grid; flex: none; gap: 0.35rem; outline: none }
.keepsakes button { justify-content: start; border-radius: 2rem }
.ending { display: flex; flex: none; gap: 0.6rem }
.stir { flex-direction: column; width: 7rem; height: auto; padding: 0.5rem; border-radius: 1.1rem; background: var(--night); color: var(--paper); line-height: 1.2; white-space: normal }
.stir:hover { color: var(--gold) }

.choice { display: grid; gap: 0.5rem; outline: none }
.choice h2 { margin: 0; font-size: 1.05rem; font-weight: 400; text-align: center }

.offer, .tile {
  border: 1.5px solid var(--rule);
  border-radius: 0.7rem;
  background: var(--paper);
  cursor: pointer;
  transition: translate 0.15s, border-color 0.15s;
}

.offer:hover, .tile:hover { border-color: var(--ink); translate: 0 -2px }

.cards { display: grid; grid-template-columns: repeat(3, minmax(0, 19rem)); justify-content: center; gap: 0.7rem }

.offer {
  display: grid;
  grid-template: 1fr 1fr / 3.8rem minmax(0, 1fr);
  grid-template-rows: auto auto;
  align-content: center;
  gap: 0.1rem 0.7rem;
  min-height: 6rem;
  padding: 0.4rem 0.7rem;
  text-align: left;
  line-height: 1.15;
}

.offer .figure { grid-row: span 2; align-self: center }
.offer .coined { align-self: end; font-size: 1.15rem }
.offer small { color: var(--faded); font-size: 0.82rem }

.tiles { display: flex; flex-wrap: wrap; justify-content: center; gap: 0.3rem }
.tile { display: grid; flex: 1 1 3.4rem; max-width: 5.5rem; justify-items: center; gap: 0.1rem; padding: 0.35rem 0.1rem 0.2rem; font-size: 0.8rem }
.tile .figure { width: 2.6rem }

.grudge { grid-template-columns: minmax(16rem, 19rem) minmax(0, 33rem); align-items: center; justify-content: center; column-gap: 0.7rem }
.grudge h2 { grid-column: 1 / -1 }
.jealous { display: grid; grid-template-columns: 3.8rem minmax(0, 1fr); gap: 0.1rem 0.7rem; padding: 0.5rem 0.7rem; border-radius: 0.7rem; background: #dde8f1; line-height: 1.15 }
.jealous .figure { grid-row: span 2; align-self: center }
.jealous .coined { align-self: end; font-size: 1.15rem }
.jealous small { color: var(--ink); font-size: 0.82rem }

.book {
  grid-area: book;
  display: grid;
  grid-template: auto auto minmax(0, 1fr) / minmax(0, 1fr);
  min-height: 0;
  border-left: 2px solid var(--ink);
  background: var(--paper);
}

.book h2 { margin: 0; padding: 0.9rem 1.5rem 0.1rem; font-size: 1.45rem; font-weight: 400; font-style: italic; text-align: center }
.book [role="tablist"] { justify-content: center; margin: 0; box-shadow: inset 0 -1px var(--rule); border: 0 }
.book [role="tabpanel"] { display: grid; grid-template: minmax(0, 1fr) / minmax(0, 1fr); margin: 0; padding: 0 }
.leaves { overflow-y: auto; padding: 0 1.75rem 2rem; outline-offset: -3px; scrollbar-color: var(--rule) transparent }

/* This is said only while the keyboard is in the story. */
.keys { display: none; margin: 0; padding: 0.3rem 1rem; border-top: 1px solid var(--rule); color: var(--faded); font-size: 0.85rem; text-align: center }
.leaves:is(:focus-visible, :has(:focus-visible)) + .keys { display: block }

.leaves h3 {
  margin: 1.4rem 0 0.5rem;
  color: var(--faded);
  font-size: 0.75rem;
  font-weight: 600;
  letter-spacing: 0.16em;
  text-align: center;
  text-transform: uppercase;
}

.verse .passage { margin-bottom: 0.6rem; font-size: 1.05rem; line-height: 1.55; animation: appear 0.7s }
.verse:first-child h3 + .passage::first-letter { float: left; padding: 0.08em 0.1em 0 0; color: var(--kept); font-size: 3.3em; line-height: 0.85 }

.passage .coined { text-decoration: underline dotted rgb(39 87 154 / 0.5); text-underline-offset: 0.2em; cursor: help }

.riddle { display: grid; grid-template-columns: 3.4rem minmax(0, 1fr); gap: 0.1rem 0.8rem; line-height: 1.25; text-align: left }
.riddle .figure { grid-row: span 3; align-self: center }
.riddle .coined { font-size: 1.1rem; text-decoration: none; cursor: auto }
.riddle small { color: var(--faded); font-size: 0.85rem }

.glossary ul { margin: 0; padding: 0; list-style: none }
.known { display: grid; grid-template-columns: repeat(auto-fill, minmax(4.4rem, 1fr)); gap: 0.6rem 0.2rem }
.known li { display: grid; justify-items: center; margin: 0; font-size: 0.85rem }
.known .figure { width: 2.6rem }
.lost li { margin: 0; padding: 0.6rem 0; border-top: 1px solid var(--rule) }
.lost .figure { filter: grayscale(0.85); opacity: 0.7 }
.mark { margin: 0.4rem 0 0; padding: 0.3rem 0.7rem; border-radius: 0.5rem; background: var(--night); color: var(--paper); font-size: 0.9rem }
.outcome-peace { color: var(--gold) }
.outcome-truce { color: #aed3e6 }
.outcome-feud { color: #f2a08e }
.aside { color: var(--faded); font-style: italic; text-align: center }

@keyframes appear { from { opacity: 0 } }

/* On a narrow screen the book goes under the picture, and the page scrolls. */
@media (max-width: 62rem) {
  .page {
    grid-template: "masthead" auto "world" auto "book" max(24rem, 75dvh) / minmax(0, 1fr);
    height: auto;
  }

  .stage { aspect-ratio: 4 / 3; width: 100%; max-height: max(14rem, 100dvh - 13rem) }
  .book { border-top: 2px solid var(--ink); border-left: 0 }
  .leaves { padding-inline: max(1.25rem, 50% - 19rem) }
}

@media (min-width: 62.01rem) and (max-width: 75rem) {
  .hoard li { width: 1.3rem; padding: 0.1rem }
  .masthead h1 { font-size: 1.2rem }
}

@media (max-width: 46rem) {
  .masthead { flex-wrap: wrap; gap: 0.4rem; padding-inline: 0.8rem }
  .masthead h1 { font-size: 1.15rem }
  .hoard { order: 1; justify-content: center; width: 100% }
  .hoard li { flex: 0 1 1.65rem }

  /* The button is kept well away from New sea, so that a finger doesn't get one for the other. */
  .masthead:has(.name-gods) h1 { min-width: calc(100% - 7rem) }
  .masthead:has(.name-gods) .hoard { order: 2; flex: 1 1 8rem }
  .name-gods { order: 1; margin-block: -0.1rem -0.2rem }

  .dock { min-height: 13.5rem; padding-inline: 0.8rem }
  .pause { flex-direction: column; gap: 0.7rem }
  .news { flex: none; font-size: 1.02rem; text-align: center }
  .keepsakes { display: flex; flex-wrap: wrap; justify-content: center }
  .ending { flex-direction: column; align-items: center }
  .stir { flex-direction: row; width: auto; padding-inline: 1rem; border-radius: 2rem }

  .cards { gap: 0.4rem }
  .offer { grid-template: auto auto 1fr / minmax(0, 1fr); justify-items: center; gap: 0.25rem; padding: 0.5rem 0.25rem; text-align: center }
  .offer .figure { grid-row: auto; width: 3.2rem }
  .offer .coined { font-size: 1rem }
  .tiles { display: grid; grid-template-columns: repeat(4, minmax(0, 5.5rem)) }
  .tile .figure { width: 2rem }
  .grudge { grid-template-columns: minmax(0, 22rem) }
  .grudge .tiles { grid-template-columns: repeat(3, minmax(0, 5.5rem)) }
}

@media (prefers-reduced-motion: reduce) {
  .verse .passage { animation: none }
}
