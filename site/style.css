@import "stet/look";

@palette { color: #ffd25e; gray: cool }

/* The page is always dark on a screen. The light colors are for paper. */
:root {
  --radius: 10px;
  --font-heading: Georgia, "Liberation Serif", serif;
  --background: light-dark(white, #0b1026);
  --card: light-dark(white, #151c3b);
  --popover: light-dark(white, #151c3b);
  --muted: light-dark(#f1f3fb, #1e274d);
  --accent: light-dark(#f1f3fb, #222b58);
  --secondary: light-dark(#f1f3fb, #222b58);
  --muted-foreground: light-dark(#4a547d, #a6b0d6);
  --border: light-dark(#d5daee, #2a3462);
  --sunshine: #ffd25e;
}

main {
  display: grid;
  grid-template-columns: minmax(0, 1fr);
  gap: 1rem;
  max-width: 88rem;
  margin-inline: auto;
  padding: 1rem clamp(0.75rem, 2vw, 1.5rem) 3rem;
}

.masthead {
  display: flex;
  flex-wrap: wrap;
  gap: 0.75rem 1.5rem;
  align-items: center;
  justify-content: space-between;
}

h1 { font-size: clamp(1.5rem, 3vw, 2rem) }
h1 em { color: var(--sunshine) }

canvas {
  display: block;
  width: 100%;
  height: clamp(31rem, min(100svh - 15rem, 130vw), 44rem);
}

.split-row {
  display: grid;
  grid-template-columns: minmax(0, 1fr) 21rem;
  gap: 1rem;
}

.sidebar { display: grid; grid-template: auto 1fr / minmax(0, 1fr); gap: 1rem }

.panel {
  display: grid;
  grid-template-columns: minmax(0, 1fr);
  gap: 0.5rem;
  align-content: start;
  padding: 1rem 1.1rem;
  border: 1px solid var(--border);
  border-radius: 14px;
  background: var(--card);
  overflow-wrap: break-word;
}

/* A row's color also goes to the margin at each end of it. */
.panel tr { --row-background: var(--card) }
.panel :is(tr, th, td) { background: var(--row-background) }

@media (hover: hover) {
  .panel tbody tr:hover { --row-background: var(--muted); --secondary: var(--border) }
}

.panel p, dialog p { margin: 0 }

.panel h2 { margin: 0; font-size: 1.35rem; line-height: 1.2 }
.panel.screen { gap: 0; padding: 0; overflow: hidden }
.picture { position: relative; margin: 0; padding: 0 }
.hint { padding: 0 1rem 0.7rem; font-size: 0.8rem; text-align: center }
.pickable { cursor: pointer }

.screen-bar {
  display: flex;
  flex-wrap: wrap;
  gap: 0.5rem 1.5rem;
  align-items: center;
  justify-content: space-between;
  padding: 0.25rem 1rem 0;
}

.screen-bar [role="tablist"] { border: 0; box-shadow: none }

.kicker {
  color: var(--sunshine);
  font-size: 0.72rem;
  font-weight: 700;
  letter-spacing: 0.09em;
  text-transform: uppercase;
}

@media (width < 62rem) {
  .split-row { grid-template-columns: minmax(0, 1fr) }
}

/* The log's first two columns sort as numbers, but read as words. */
.log :is(th, td):nth-child(-n + 2) { text-align: start }
.log th:nth-child(-n + 2) button { flex-direction: row }
