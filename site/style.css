@import "stet/look";

@palette { color: #b93a24; gray: warm }

:root {
  color-scheme: light;
  --font-sans: "Iowan Old Style", "Palatino Linotype", Palatino, Georgia, "Liberation Serif", serif;
  --font-heading: var(--font-sans);
  --font-size: 17px;
  --night: #171a40;
  --ink: #2b2140;
  --faded: #665c72;
  --paper: #f7eedb;
  --milk: #fffdf8;
  --rule: #dccba6;
  --gold: #f4bf45;
  --kept: #b2341d;
  --coined: #27579a;
}

body { background: var(--night); color: var(--ink) }

.page {
  display: grid;
  grid-template: "masthead book" auto "world book" minmax(0, 1fr) / minmax(0, 1fr) clamp(21rem, 32vw, 32rem);
  height: 100dvh;
  min-height: 34rem;
}

.masthead {
  grid-area: masthead;
  display: flex;
  align-items: center;
  gap: 1rem;
  padding: 0.5rem 1.25rem;
  color: var(--paper);
}

.masthead h1 { margin-right: auto; font-size: 1.4rem; font-weight: 400; letter-spacing: 0.03em; color: inherit }

.world { grid-area: world; display: grid; grid-template: minmax(0, 1fr) auto / minmax(0, 1fr) }
.world canvas { display: block; width: 100%; height: 100% }
