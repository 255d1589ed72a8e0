.shelves {
  display: grid;
  grid-template-columns: repeat(3, minmax(0, 1fr));
  align-items: start;
  gap: 0.75rem;
}

.shelf { padding: 0.8rem 0.5rem 1rem; border-radius: 1rem; background: var(--wash); outline: none }

header {
  display: flex;
  flex-wrap: wrap;
  align-items: baseline;
  justify-content: space-between;
  margin: 0 0.4rem 0.8rem;
}

h2 { color: var(--tone) }
.count { font-size: 0.8rem; font-weight: 600; color: var(--tone) }
header p { width: 100%; font-size: 0.8rem; color: var(--muted-foreground) }

ul {
  display: grid;
  grid-template-columns: repeat(auto-fill, minmax(8.25rem, 1fr));
  row-gap: 1.1rem;
}

li { display: flex; flex-direction: column }

.ledge {
  padding-inline: 0.45rem;
  border-bottom: 7px solid var(--wood);
  box-shadow: 0 4px 3px -2px #0003;
}

.ledge button {
  display: block;
  width: 100%;
  padding: 0;
  transform-origin: bottom left;
  transition: rotate 0.15s;
}

.ledge button:hover { rotate: -2.5deg }
.on-loan .ledge :global(.cover) { opacity: 0.5; filter: grayscale(0.9) }

.about { flex: 1; padding: 0.6rem 0.45rem 0; line-height: 1.35 }
.byline { margin-bottom: 0.3rem; font-size: 0.8rem; overflow-wrap: anywhere }
.tally { margin-top: 0.3rem; font-size: 0.8rem; font-weight: 600 }
.fact { font-size: 0.72rem; color: var(--muted-foreground) }
.action { display: grid; padding: 0.45rem 0.45rem 0 }
.more { display: flex; margin: 1rem auto 0; border-radius: 2rem; background: var(--card) }

.nothing { padding: 2.5rem 1rem; text-align: center; color: var(--muted-foreground) }

/* Below this width, three shelves side by side would have room for only one book each. */
@media (max-width: 77rem) {
  .shelves { grid-template-columns: minmax(0, 1fr) }
  ul { grid-template-columns: repeat(auto-fill, minmax(8.75rem, 1fr)) }
}
