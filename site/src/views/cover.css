/* Everything is sized by the cover's own width, so it can be drawn at any size. */
.cover {
  position: relative;
  display: block;
  container-type: inline-size;
  width: 100%;
  aspect-ratio: 1;
  overflow: hidden;
  border-radius: 2px 8px 8px 2px;
  color: var(--cover-text);
  background: linear-gradient(90deg, #0003 0 3%, #fff3 3% 4.5%, transparent 4.5%), var(--cover);
  box-shadow: 1px 1px 3px #0004;
  text-align: center;
  white-space: normal;
}

.cover > * { position: absolute }
.scene { inset: 0; width: 100%; height: 100%; fill: #0000001a }
.light { fill: #fff3c9 }

.title {
  display: grid;
  place-content: center;
  inset: 5% 5% 67% 9%;
  font: 700 12cqw / 1.02 var(--font-heading);
  text-wrap: balance;
  overflow-wrap: anywhere;
}

.long { font-size: 8.5cqw }
.very-long { --lines: 4; font-size: 6.5cqw }

/* A title that still doesn't fit is cut short. */
.title span {
  display: -webkit-box;
  -webkit-box-orient: vertical;
  -webkit-line-clamp: var(--lines, 3);
  overflow: hidden;
  padding-bottom: 0.1em;
}

.picture {
  display: grid;
  place-items: center;
  inset: 36% 23% 14% 27%;
  border-radius: 50%;
  color: #33281f;
  background: #fff8e8;
}

.picture :global(svg) {
  width: 34cqw;
  height: 34cqw;
  stroke-width: 1.4;
  fill: color-mix(in srgb, var(--cover) 35%, transparent);
}

.author {
  inset: auto 0 3.5% 4%;
  font-size: 6.5cqw;
  font-weight: 600;
  line-height: 1;
  letter-spacing: 0.08em;
  text-transform: uppercase;
  overflow-x: clip;
  text-overflow: ellipsis;
  white-space: nowrap;
}
