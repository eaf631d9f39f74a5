button { border: 1px solid var(--rule); font-size: 0.75rem; text-transform: uppercase }
button:not(.primary, :hover) { background: none }
button:focus-visible { outline: 2px dashed currentColor; outline-offset: -6px }

/* This is the dialog around the sheet, which dialogs.stet draws. */
:global(.recount) {
  display: grid;
  grid-template: auto minmax(0, 1fr) / minmax(0, 1fr);
  gap: 0;
  inset: 0;
  width: calc(100vw - 20px);
  height: calc(100dvh - 20px);
  max-height: none;
  margin: auto;
  padding: 0;
  touch-action: manipulation;
}

:global(.recount) > *, :global(.recount) h2, p, h3, ul, li { margin: 0 }

header {
  display: flex;
  align-items: center;
  justify-content: space-between;
  gap: 0.25rem;
  padding: 0.4rem 0.5rem 0.4rem 1rem;
  border-bottom: 1px solid var(--rule);
}

:global(.recount) h2 { flex: none }
.bleats { display: flex; margin-inline: auto }
.bleats [aria-pressed="true"] { background: var(--faint); box-shadow: inset 0 0 0 2px #fff }
.evidence { display: grid; grid-template: minmax(0, 1fr) auto / minmax(0, 1fr) 21rem }

figure { position: relative; margin: 0 }

figcaption {
  position: absolute;
  top: 0.6em;
  right: 0.6em;
  margin: 0;
  padding: 0.2em 0.5em;
  border: 4px double;
  color: #fff;
  font-size: inherit;
  font-weight: 700;
  letter-spacing: 0.1em;
}

.replay {
  display: flex;
  align-items: center;
  gap: 0.75rem;
  padding: 0.5rem 1rem;
  border-top: 1px solid var(--rule);
}

.replay button { flex: none; width: 4rem }
.replay input { --primary: #fff; flex: 1; align-self: stretch; min-width: 0; height: auto }

.findings {
  display: grid;
  grid-area: 1 / 2 / 3;
  grid-template-columns: 1fr 1fr;
  grid-auto-rows: max-content;
  gap: 1rem;
  padding: 1rem;
  border-left: 1px solid var(--rule);
  overflow-y: auto;
  line-height: 1.25;
}

.findings > * { grid-column: 1 / -1 }
.early-or-late, .finding { font-weight: 700; text-align: center }

/* It always has room for two lines, so that the buttons don't move under a finger. */
.finding { min-height: 2.5em }

.moves {
  position: sticky;
  top: 0;
  display: flex;
  align-items: center;
  justify-content: space-between;
  background: var(--paper);
}

.moves button { width: 5.2rem }
h3 { font-size: inherit; letter-spacing: 0.1em; text-align: center }
ul { padding: 0; list-style: none }

li {
  display: flex;
  align-items: center;
  gap: 0.4em;
  height: 2em;
  border-bottom: 1px dashed var(--rule);
  white-space: nowrap;
}

li b { margin-left: auto }
.key svg { flex: none; width: 1.2em; fill: none; stroke: #fff; stroke-width: 3; stroke-linejoin: round }
.solid { fill: #fff }

@media (forced-colors: active) {
  .bleats [aria-pressed="true"] { background: Highlight; color: HighlightText }
}

@media (max-width: 820px), (max-height: 520px) {
  :global(.recount) { width: 100vw; height: 100dvh; border: 0; box-shadow: none }
  header { padding: 0 0 0 0.75rem }
  button { padding-inline: 0.4rem }
  .evidence { grid-template-columns: minmax(0, 1fr) 19rem; font-size: 0.75rem }
  .replay { padding: 0 0.5rem 0 0 }
  .replay button { border-width: 0 1px 0 0 }
  .findings { gap: 0.4rem 1rem; padding: 0.5rem }
  .findings ul { grid-column: auto }
  li { height: 1.6em }
}

@media (orientation: portrait) {
  .evidence { grid-template: minmax(45%, 1fr) auto minmax(0, auto) / minmax(0, 1fr) }
  .findings { grid-area: auto; border-top: 1px solid var(--rule); border-left: 0 }
  .findings ul { grid-column: auto }
}

@media (max-width: 350px) {
  button { padding-inline: 0.2rem; font-size: 0.68rem }
}
