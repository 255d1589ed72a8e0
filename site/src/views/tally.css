.dots { display: flex; flex-wrap: wrap; gap: 3px }

/* The three kinds differ in shape as well as in color. */
.dot { display: inline-block; width: 9px; height: 9px; border-radius: 50%; background: var(--tone) }

.dot.is-rested {
  border-radius: 1px;
  rotate: 45deg;
  scale: 0.85;
  background: light-dark(#c98500, var(--tone));
}

.dot.is-recent { border: 2px solid var(--tone); background: none }

.key, .key span { display: flex; flex-wrap: wrap; align-items: center; gap: 0.1rem 0.7rem }
.key span { gap: 0.3rem }
