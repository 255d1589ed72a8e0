.titles { display: flex; flex-wrap: wrap; gap: 0.25rem; padding-block: 0.25rem }
.buttons { display: flex; justify-content: end; gap: 0.25rem }
.buttons button { margin-inline: 0 }
