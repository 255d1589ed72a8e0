.app {
  display: grid;
  grid-template-columns: minmax(0, 1fr);
  gap: 1rem;
  max-width: 92rem;
  margin-inline: auto;
  padding: 1rem clamp(0.75rem, 2vw, 2rem) 2rem;
}

header { display: flex; flex-wrap: wrap; align-items: center; gap: 0.5rem 0.75rem }
header img { width: 2.75rem }
hgroup { flex: 1 1 14rem }
h1 { font-size: 1.7rem; line-height: 1.1 }
hgroup p { margin: 0; color: var(--muted-foreground) }
main, .screen { min-width: 0; margin: 0; padding: 0 }
footer, footer button { font-size: 0.8rem }
footer { text-align: center; color: var(--muted-foreground) }

/* On the narrowest phones, the tabs close up so that all four fit. */
@media (max-width: 22rem) {
  header :global([role="tablist"]) { gap: 0.75rem }
}

@media print {
  header, footer { display: none }
}
