footer {
  display: flex;
  border-top: 1px solid var(--rule);
}

.candidates {
  display: flex;
  flex: 1;
  min-width: 0;
}

.candidate {
  position: relative;
  display: grid;
  flex: 1 1 0;
  grid-template: 1.2rem 1.2rem 1fr auto / auto 1fr;
  align-items: center;
  gap: 0.1rem 0.5rem;
  min-width: 0;
  padding: 0.5rem 0.6rem;
  border-right: 1px solid var(--rule);
  color: #fff;
  opacity: 1;
  font-size: 0.85rem;
}

.candidate:has(:checked) { background: var(--faint); box-shadow: inset 0 0 0 2px #fff }
.candidate:has(:enabled):hover { background: var(--faint) }
.candidate:has(:focus-visible), #bleat:focus-visible { outline: 2px dashed; outline-offset: -7px }

.candidate input {
  position: absolute;
  inset: 0;
  width: 100%;
  height: 100%;
  margin: 0;
  opacity: 0;
}

.candidate input:enabled { cursor: pointer }
.candidate :global(.portrait) { grid-area: 1 / 1 / 3; width: 60px; height: 41px }
strong { letter-spacing: 0.08em; text-transform: uppercase; white-space: nowrap }
.candidate strong { grid-area: 1 / 2 }
.pledge { grid-area: 2 / 2; white-space: nowrap }
.pledge, q { font-size: 0.72rem; font-weight: 400; line-height: 1.2 }
q { grid-area: 3 / 1 / 4 / -1; color: var(--muted-foreground); font-style: italic }

.tally {
  display: flex;
  grid-area: 4 / 1 / 5 / -1;
  align-items: center;
  gap: 0.5rem;
  font-weight: 700;
}

progress {
  --hatching: repeating-linear-gradient(-45deg, #fff 0 3px, transparent 3px 5px);
  appearance: none;
  flex: 1;
  width: 0;
  height: 0.7rem;
  border: 1px solid #fff;
  border-radius: 0;
  background: none;
}

progress::-webkit-progress-bar { height: 100%; background: none }
progress::-webkit-progress-value { height: 100%; background: var(--hatching); border-radius: 0 }
progress::-moz-progress-bar { background: var(--hatching); border-radius: 0 }

#bleat {
  display: grid;
  place-content: center;
  justify-items: center;
  gap: 0.3rem;
  width: 14rem;
  height: 7.5rem;
  background: #fff;
  color: var(--paper);
  touch-action: manipulation;
}

#bleat[aria-disabled="true"] { background: none; color: #fff; opacity: 0.75 }
#bleat.now { box-shadow: inset 0 0 0 4px #fff, inset 0 0 0 9px var(--paper) }
#bleat strong { font-size: 2rem; line-height: 1; letter-spacing: 0.16em }
#bleat small { color: inherit; font-size: 0.68rem }
#breaths { display: flex; align-items: center; gap: 0.35rem; font-size: 0.85rem }

i {
  width: 0.8rem;
  height: 0.8rem;
  border: 1.5px solid;
  border-radius: 50%;
  background: currentColor;
}

i.spent { border-style: dotted; background: none }

@media (max-width: 1150px), (max-height: 520px) {
  .candidate {
    grid-template: auto auto 1rem auto / minmax(0, 1fr);
    justify-items: center;
    gap: 0;
    padding: 0.3rem;
    font-size: 0.68rem;
  }

  .candidate :global(.portrait) { grid-area: 1 / 1; width: 48px; height: 33px }
  .candidate strong { grid-area: 2 / 1; letter-spacing: 0 }
  .pledge { grid-area: 3 / 1; font-size: 0.62rem }
  .tally { gap: 0.2rem; width: 100% }
  q { display: none }
  #bleat { height: auto }
}

@media (max-width: 600px) {
  footer { flex-direction: column }
  .candidate:last-child { border-right: 0 }
  #bleat { width: 100%; height: 4.2rem; border-top: 1px solid var(--rule) }
  #bleat strong { font-size: 1.5rem }
  #bleat small { display: none }
}

@media (max-height: 520px) {
  .candidate :global(.portrait), #bleat small { display: none }
  #bleat strong { font-size: 1.3rem }
}
