@import "stet/look";

@palette { color: #1f6f6b; gray: warm }

:root {
  --radius: 10px;
  --font-heading: "Iowan Old Style", "Palatino Linotype", Palatino, Georgia, "Liberation Serif", serif;
  --paper: light-dark(#fbf5e9, #1d1a17);
  --line: light-dark(#e6dac3, #3d372f);
}

@media screen {
  html, body { background: var(--paper) }
}

h1, h2, h3, p { margin: 0 }
h1, h2, h3 { font-weight: 700; letter-spacing: 0 }
h2 { font-size: 1.35rem }
