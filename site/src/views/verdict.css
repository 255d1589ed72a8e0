.verdict { display: grid; gap: 0.3rem; font-size: 0.82rem }
.verdict li { display: flex; gap: 0.45rem; color: var(--tone) }
.verdict :global(svg) { flex: none; width: 1rem; height: 1rem; margin-top: 0.1rem }
