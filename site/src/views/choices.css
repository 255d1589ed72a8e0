.choices { display: grid; grid-template-columns: minmax(0, 1fr); gap: 0.7rem }

.themes { display: flex; flex-wrap: wrap; gap: 0.4rem }

.themes button {
  flex: 1 1 auto;
  border: 1px solid var(--line);
  border-radius: 2rem;
  background: var(--card);
}

.themes button:hover { border-color: var(--primary) }
.themes button[aria-pressed="true"] { color: var(--primary-foreground); background: var(--primary) }

.fields {
  display: grid;
  grid-template-columns: repeat(auto-fit, minmax(8.5rem, 1fr));
  align-items: start;
  gap: 0.5rem;
}

.fields label { gap: 0.15rem; margin: 0; font-size: 0.78rem }
.fields :is(input, select) { width: 100%; min-width: 0 }
.fields small { color: var(--destructive) }

.summary {
  display: flex;
  flex-wrap: wrap;
  align-items: center;
  gap: 0.25rem 0.75rem;
  font-size: 0.8rem;
  color: var(--muted-foreground);
}

.summary strong { color: var(--foreground) }
.summary button { font-size: inherit }

@media (max-width: 77rem) {
  .themes button { flex-grow: 0; gap: 0.3rem; padding-inline: 0.5rem; font-size: 0.78rem }
  .fields { grid-template-columns: repeat(auto-fit, minmax(max(8.75rem, 30%), 1fr)) }
}
