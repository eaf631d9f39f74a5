.demand { font-size: 0.75rem; text-transform: uppercase }

.recount {
  display: grid;
  grid-template: auto minmax(0, 1fr) / minmax(0, 1fr);
  gap: 0;
  inset: 0;
  width: calc(100vw - 20px);
  height: calc(100dvh - 20px);
  max-height: none;
  margin: auto;
  padding: 0;
  touch-action: manipulation;
}

.recount > *, p, h3, ul, li { margin: 0 }

/* Close lies over the page's own header, so the second press of a double tap can't bleat. */
header {
  display: flex;
  align-items: center;
  justify-content: space-between;
  gap: 0.25rem;
  padding: 0.4rem 0.5rem 0.4rem 1rem;
  border-bottom: 1px solid var(--rule);
}

.bleats { display: flex }
.bleats [aria-pressed="true"] { background: var(--faint); box-shadow: inset 0 0 0 2px #fff }
.evidence { display: grid; grid-template: minmax(0, 1fr) / minmax(0, 1fr) 21rem }

.findings {
  display: grid;
  grid-template-columns: 1fr 1fr;
  align-content: start;
  gap: 1rem;
  padding: 1rem;
  overflow-y: auto;
  line-height: 1.25;
}

.findings > * { grid-column: 1 / -1 }
.advice, .finding { font-weight: 700; text-align: center }

.moves {
  position: sticky;
  top: 0;
  display: flex;
  align-items: center;
  justify-content: space-between;
  background: var(--paper);
}

.moves button { width: 5.2rem }
h3 { font-size: inherit; letter-spacing: 0.1em; text-align: center }
ul { padding: 0; list-style: none }

li {
  display: flex;
  align-items: center;
  gap: 0.4em;
  height: 2em;
  border-bottom: 1px dashed var(--rule);
  white-space: nowrap;
}

li b { margin-left: auto }

@media (max-width: 820px), (max-height: 520px) {
  .recount { width: 100vw; height: 100dvh; border: 0; box-shadow: none }
  header { padding: 0 0 0 0.75rem }
}
