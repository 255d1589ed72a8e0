.rug {
  --cream: #fff8e8;
  --ring: #f2b134;
  padding: 1.1rem 1.5rem 1.4rem;
  border-radius: 2rem;
  color: var(--cream);
  background: repeating-linear-gradient(45deg, #ffffff08 0 3px, transparent 3px 7px), #1c5f5c;
  outline: 2px dashed #f2b134aa;
  outline-offset: -9px;
}

header {
  display: flex;
  flex-wrap: wrap;
  align-items: baseline;
  gap: 0.25rem 0.75rem;
  margin-bottom: 0.7rem;
}

h2 { color: inherit }
.headcount { flex: 1 0 auto }
header small { color: inherit; opacity: 0.85 }

header button {
  border: 1px solid #ffffff55;
  color: inherit;
  background: transparent;
  box-shadow: none;
}

header button:hover { background: #ffffff22 }

ul {
  display: flex;
  flex-wrap: wrap;
  justify-content: center;
  gap: 0.4rem;
  margin: 0;
  padding: 0;
  list-style: none;
}

li {
  display: grid;
  flex: 1 1 auto;
  max-width: 11rem;
  justify-content: center;
  gap: 0.15rem;
  margin: 0;
  padding: 0.45rem 0.4rem 0.35rem;
  border-radius: 1rem;
  background: #00000024;
  transition: background 0.15s;
}

li.coming { --ring: #1c5f5c; --ring-foreground: white; color: #33281f; background: var(--cream) }

.children { display: flex; flex-wrap: wrap; justify-content: center; gap: 0.2rem }

.child {
  display: grid;
  justify-items: center;
  gap: 0.1rem;
  padding: 0;
  font-size: 0.75rem;
  color: inherit;
  background: none;
}

.child :global(svg) { transform-origin: bottom; transition: scale 0.2s, opacity 0.2s, rotate 0.2s }
.child:hover :global(svg) { rotate: -5deg }
.child[aria-pressed="false"] :global(svg) { scale: 0.85; opacity: 0.6; filter: grayscale(0.8) }
.coming .child[aria-pressed="false"] span { text-decoration: line-through }

label {
  display: flex;
  align-items: center;
  justify-content: center;
  gap: 0.3rem;
  font-size: 0.8rem;
  font-weight: 600;
  color: inherit;
  cursor: pointer;
}

label input { margin: 0 }
label input:not(:checked) { background-color: var(--cream) }
li span { max-width: 8rem; overflow: hidden; text-overflow: ellipsis; white-space: nowrap }

@media (max-width: 77rem) {
  .rug { --face-size: 2.1rem }
  li { padding-inline: 0.3rem }
}

@media (max-width: 40rem) {
  .rug { padding-inline: 1.1rem }
  ul { display: grid; grid-template-columns: repeat(auto-fill, minmax(4.7rem, 1fr)); gap: 0.3rem }
  li { padding-inline: 0.1rem }
}
