@import "stet/look";

@palette { color: #1f6f6b; gray: warm }

:root {
  --radius: 10px;
  --font-heading: "Iowan Old Style", "Palatino Linotype", Palatino, Georgia, "Liberation Serif", serif;
  --paper: light-dark(#fbf5e9, #1d1a17);
  --wood: light-dark(#c99a63, #7a5a38);
  --line: light-dark(#e6dac3, #3d372f);
}

@media screen {
  html, body { background: var(--paper) }
}

h1, h2, h3, p { margin: 0 }
h1, h2, h3 { font-family: var(--font-heading); font-weight: 700; letter-spacing: 0 }
h2 { font-size: 1.45rem }
dialog > h2 { margin-bottom: 0.8rem }

/* A shelf has the color of the kind of listener that it's about. */
.is-new, .is-new_to_most {
  --tone: light-dark(#27794a, #7fcf9b);
  --wash: light-dark(#e9f2e1, #1f2a22);
}

.is-rested, .is-ready { --tone: light-dark(#8f5a00, #f2b134); --wash: light-dark(#fcedcb, #2e2718) }

.is-recent, .is-too_recent {
  --tone: light-dark(#7a5a9e, #c0a6e4);
  --wash: light-dark(#f0e9f2, #28232f);
}

.ink-tomato { --cover: #c9462c; --cover-text: #fff8e8 }
.ink-marigold { --cover: #f5bb45; --cover-text: #3d2606 }
.ink-meadow { --cover: #a3cb72; --cover-text: #1d3512 }
.ink-sky { --cover: #8ecbe6; --cover-text: #10324a }
.ink-rose { --cover: #f4b0be; --cover-text: #54182b }
.ink-night { --cover: #2c4478; --cover-text: #fff8e8 }
.ink-plum { --cover: #6f4a8e; --cover-text: #fff8e8 }

/* A list that's laid out by its own rules. */
.bare { margin: 0; padding: 0; list-style: none }
.bare > li { margin: 0 }

/* A table on a card, with a heading and its controls above it. */
.ledger {
  display: grid;
  grid-template-columns: minmax(0, 1fr);
  gap: 0.75rem;
  padding: 1.1rem;
  border: 1px solid var(--line);
  border-radius: 1rem;
  background: var(--background);
}

.ledger > header { display: flex; flex-wrap: wrap; align-items: center; gap: 0.5rem }
.ledger hgroup { flex: 1 1 16rem }
.ledger .wrap { overflow-wrap: anywhere }

/* A field whose label has to stand outside it. */
.labeled { display: grid; gap: 0.35rem }
