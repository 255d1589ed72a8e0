.planner, .finder { display: grid; grid-template-columns: minmax(0, 1fr); align-items: start; gap: 1rem }
.finder { gap: 0.6rem }
.across { grid-column: 1 / -1 }
