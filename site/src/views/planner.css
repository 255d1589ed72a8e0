.planner, .finder {
  display: grid;
  grid-template-columns: minmax(0, 1fr);
  align-items: start;
  gap: 1rem;
}

.finder { gap: 0.6rem }
.across { grid-column: 1 / -1 }

/* On a narrow screen the stack is below the shelves, and this button floats within reach. */
.jump {
  position: sticky;
  bottom: 0.75rem;
  justify-self: center;
  border-radius: 2rem;
  color: var(--paper);
  background: var(--foreground);
  box-shadow: 0 4px 14px #0005;
}

@media (min-width: 62rem) {
  .planner { grid-template-columns: minmax(0, 1fr) 18.5rem }
  .beside { position: sticky; top: 1rem; max-height: calc(100dvh - 2rem); overflow-y: auto }
  .jump { display: none }
}

@media print {
  .planner { display: none }
}
