.titles { display: flex; flex-wrap: wrap; gap: 0.25rem; padding-block: 0.25rem }
.buttons { display: flex; justify-content: end; gap: 0.25rem }
.buttons button { margin-inline: 0 }

/* On a tablet the button takes two lines, so that Correct and Delete stay in sight. */
@media (48rem < width < 60rem) {
  .ledger :global(.again) { padding-inline: 0.5rem 0 }
  .read-again { width: 6rem; height: auto; min-height: 2.75rem; padding-inline: 0.5rem; white-space: normal }
  .read-again :global(svg) { display: none }
}

/* On a phone's card, the button has a line to itself, well away from Delete, and needs no label. */
@media (max-width: 30rem) {
  .ledger :global(td.again) { flex-basis: 100% }
  .ledger :global(td.again)::before { content: none }
  .read-again { width: 100%; min-height: 2.75rem; margin-inline: 0 }
}
