aside {
  display: grid;
  grid-template-columns: minmax(0, 1fr);
  gap: 0.7rem;
  padding: 1rem 0.9rem;
  border: 1px solid var(--line);
  border-radius: 1rem;
  background: var(--card);
  outline: none;
  scroll-margin-bottom: 5rem;  /* A toast would otherwise cover the buttons. */
  overflow-wrap: anywhere;
}

hgroup p { margin: 0; font-size: 0.8rem; color: var(--muted-foreground) }

.pile { border-bottom: 7px solid var(--wood) }

.outline {
  margin: 0 0.5rem;
  padding: 2.2rem 1.5rem;
  border: 2px dashed var(--line);
  border-bottom: 0;
  border-radius: 8px 8px 0 0;
  text-align: center;
  color: var(--muted-foreground);
}

/* The sortable list's rows lose their boxes, and lie a little askew, as books in a pile do. */
.pile :global(ul) { gap: 2px; min-height: 0 }
.pile :global(li) { gap: 0; margin: 0; padding: 0; border: 0; background: none }
.pile :global(li:nth-child(odd)) .spine { margin-left: 0.45rem }
.pile :global(li:nth-child(even)) .spine { margin-right: 0.45rem }

.spine {
  display: flex;
  flex: 1;
  align-items: center;
  min-width: 0;
  padding: 0.45rem 0.15rem 0.45rem 1.15rem;
  border-radius: 7px 3px 3px 7px;
  color: var(--cover-text);
  background:
    linear-gradient(90deg, transparent 6px, #fff8 6px 8px, transparent 8px 10px, #fff8 10px 11px, transparent 11px),
    linear-gradient(#fff3, transparent 25% 80%, #0002),
    var(--cover);
}

.spine div { flex: 1 }
.spine strong { display: block; font: 700 1rem / 1.15 var(--font-heading) }
.spine small { display: block; font-size: 0.72rem; color: inherit }
.spine button { display: grid; place-items: center; width: 1.6rem; height: 2rem; color: inherit }

.total { font-weight: 700; text-align: center }

.set-aside {
  padding: 0.5rem 0.7rem;
  border-radius: var(--radius);
  font-size: 0.82rem;
  background: var(--warning-soft);
}

.set-aside button { font-size: inherit }

.actions { display: grid; gap: 0.4rem }
