.book { width: min(50rem, 100vw - 1.5rem); max-width: none }
.close { position: absolute; top: 0.6rem; right: 0.6rem }

.front {
  display: grid;
  grid-template-columns: 10rem minmax(0, 1fr);
  align-items: center;
  gap: 1.25rem;
  margin: 0;
}

.facts { display: grid; gap: 0.4rem; outline: none; overflow-wrap: anywhere }
h2 { margin-right: 1.5rem; font-size: 1.7rem; line-height: 1.1 }
.cue { font: italic 1.1rem var(--font-heading) }

.audience { display: flex; flex-wrap: wrap; gap: 0.5rem; margin-top: 1rem }

.listeners {
  flex: 1 1 auto;
  padding: 0.6rem 0.8rem;
  border-radius: 0.8rem;
  background: var(--wash);
}

h3 { font-size: 1.05rem; color: var(--tone) }
ul { display: flex; flex-wrap: wrap; align-items: start; row-gap: 0.4rem; padding-top: 0.3rem }

li {
  --face-size: 2.75rem;
  display: grid;
  width: 3.4rem;
  justify-items: center;
  font-size: 0.8rem;
  line-height: 1.3;
  text-align: center;
  overflow-wrap: anywhere;
}

small { font-size: 0.72rem; color: var(--muted-foreground) }

@media (max-width: 34rem) {
  .front { grid-template-columns: 8rem 1fr; row-gap: 0.75rem }
  .facts { grid-column: 1 / -1 }
}
