.session { width: min(38rem, 100vw - 1.5rem); max-width: none }

.offers { outline: none }
.offers button { height: auto; white-space: normal; overflow-wrap: anywhere }

.attendance {
  display: grid;
  grid-template-columns: repeat(auto-fill, minmax(7.5rem, 1fr));
  gap: 0.5rem;
}

.attendance label {
  --face-size: 1.9rem;
  display: flex;
  align-items: center;
  gap: 0.4rem;
  overflow-wrap: anywhere;
}

.attendance input { flex: none; align-self: center; margin: 0 }
