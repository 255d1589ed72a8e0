.titles { display: flex; flex-wrap: wrap; gap: 0.25rem; padding-block: 0.25rem }
