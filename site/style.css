@import "stet/look";
@import "./layout.css";

@palette { color: #8a5a14; gray: warm }

/* The page is a dark chamber with paper lying in it, whatever the device prefers. */
:root {
  color-scheme: light;
  --font-heading: "Iowan Old Style", "Palatino Linotype", Palatino, Georgia, "Liberation Serif", serif;
  --font-size: 0.9375rem;
  --radius: 6px;

  --night: #1b1826;
  --dusk: #2c2739;
  --chalk: #f3ead6;
  --dim: #b9b0c4;
  --paper: #f7efdc;
  --paper-shade: #ebdfc3;
  --rule: #d6c7a3;
  --ink: #2a2119;
  --faded: #6b5d49;
  --gold: #f2c14e;
  --old-gold: #7d5200;
}

body {
  min-height: 100dvh;
  background: radial-gradient(ellipse 60% 60% at 50% 55%, #3b3044, transparent) var(--night);
  color: var(--chalk);
}

h1, h2, h3, p, ul, ol, dl, dd { margin: 0 }
h2, h3 { font-family: var(--font-heading) }
ul, ol { padding: 0; list-style: none }

/* Each vote and party has a bright color for the chamber, and a deep one to read on paper. */
.vote-aye { --vote: #5fcf9a; --vote-deep: #17653f }
.vote-no { --vote: #e5655c; --vote-deep: #9f2620 }
.vote-abstain { --vote: #a9a3b3; --vote-deep: #575161 }
.party-farms { --party: #b5d065; --party-deep: #52681a }
.party-ships { --party: #7dbdf0; --party-deep: #1d568c }
.party-mills { --party: #eaa468; --party-deep: #86461a }
.party-books { --party: #bfa5f5; --party-deep: #5a3d9c }
.party-fairs { --party: #f79ac8; --party-deep: #a02868 }

.paper {
  padding: 0.8rem 0.9rem;
  border-radius: var(--radius);
  background: var(--paper);
  color: var(--ink);
}

dialog { background: var(--paper); color: var(--ink) }

.toggle { border: 1px solid var(--rule); background: #fffdf6 }
.toggle:enabled:hover { border-color: var(--old-gold) }

.toggle:is([aria-pressed="true"], .chosen) {
  border-color: var(--old-gold);
  background: #fbe29a;
  color: var(--ink);
}

/* The screens between sittings, which are read from the top down. */
.interlude {
  display: grid;
  justify-items: center;
  gap: 0.8rem;
  width: min(100%, 76rem);
  margin: auto;
  padding: 1.5rem 1rem;
  text-align: center;
}

.interlude > :is(h1, h2) {
  font-size: clamp(2rem, 4.5vw, 3.2rem);
  line-height: 1.1;
  letter-spacing: 0;
}

.story { max-width: 42rem; font: 1.25rem/1.4 var(--font-heading); text-wrap: pretty }

.footing-safe { color: #17653f }
.footing-shaky { color: var(--old-gold) }
.footing-perilous { color: #9f2620; font-weight: 700 }

.panel-title {
  display: flex;
  align-items: baseline;
  justify-content: space-between;
  gap: 0.5rem;
  margin-bottom: 0.4rem;
}

.panel-title h2 { font-size: 1.2rem; letter-spacing: 0 }
.panel-title p { color: var(--faded); font-size: 0.85rem }

.eyebrow {
  font: 700 0.7rem/1.4 var(--font-sans);
  letter-spacing: 0.12em;
  text-transform: uppercase;
  color: var(--gold);
}

.paper .eyebrow { color: var(--old-gold) }

.tags { display: flex; flex-wrap: wrap; gap: 0.3rem }

.tag {
  display: inline-flex;
  align-items: center;
  gap: 0.3em;
  padding: 0.1em 0.55em;
  border-radius: 4px;
  background: var(--party-deep, #453e55);
  color: #fff;
  font-size: 0.85em;
  white-space: nowrap;
}

/* A favor, drawn as it is in the chamber. */
.token {
  display: inline-block;
  flex: none;
  width: 0.85em;
  height: 0.85em;
  border: 0.1em solid var(--old-gold);
  border-radius: 50%;
  background: var(--gold);
}

@media (prefers-reduced-motion: reduce) {
  * { animation: none !important; transition: none !important }
}
