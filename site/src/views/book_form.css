.book-form { width: min(36rem, 100vw - 1.5rem); max-width: none; overflow-wrap: anywhere }

.measures, .themes {
  display: grid;
  grid-template-columns: repeat(auto-fit, minmax(8.5rem, 1fr));
  gap: 0.5rem;
}

.measures :is(input, select) { width: 100%; min-width: 0 }
