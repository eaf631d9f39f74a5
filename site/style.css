@import "stet/look";

@palette { color: #14468f }

/* The look is redrawn as a blueprint. --paper is also in drawing/pen.stet. */
body, .dark {
  --paper: #14468f;
  --rule: rgb(255 255 255 / 0.6);
  --faint: rgb(255 255 255 / 0.12);
  --background: var(--paper);
  --sidebar: var(--paper);
  --card: var(--paper);
  --popover: var(--paper);
  --muted: #24559c;
  --secondary: #24559c;
  --accent: #24559c;
  --selected: #24559c;
  --border: var(--rule);
  --input: #fff;
  --foreground: #fff;
  --muted-foreground: #cfdef7;
  --ring: #fff;
  --radius: 0px;
  --font-sans: ui-monospace, "SF Mono", Menlo, Consolas, "DejaVu Sans Mono", monospace;
  --font-heading: var(--font-sans);
  color-scheme: dark;
}

body {
  margin: 0;
  padding: 10px;
  background: var(--paper);
}

main {
  display: flex;
  flex-direction: column;
  height: calc(100dvh - 20px);
  min-height: 300px;
  border: 2px solid #fff;
  box-shadow: 0 0 0 3px var(--paper), 0 0 0 4px var(--rule);
}

main > header {
  display: flex;
  align-items: center;
  gap: 0.25rem 1.5rem;
  padding: 0.4rem 0.5rem 0.4rem 1rem;
  border-bottom: 1px solid var(--rule);
}

h1, h2 {
  margin: 0;
  font-size: 1.25rem;
  letter-spacing: 0.14em;
  text-transform: uppercase;
}

h1 { white-space: nowrap }

.stage { position: relative; flex: 1 1 0; overflow: hidden }

#field { cursor: pointer }

#field, #exhibit {
  position: absolute;
  width: 100%;
  height: 100%;
  touch-action: manipulation;
  -webkit-tap-highlight-color: transparent;
  --major: rgb(255 255 255 / 0.07) 1px, transparent 1px;
  --minor: rgb(255 255 255 / 0.035) 1px, transparent 1px;
  background:
    linear-gradient(var(--major)) center / 100px 100px,
    linear-gradient(90deg, var(--major)) center / 100px 100px,
    linear-gradient(var(--minor)) center / 20px 20px,
    linear-gradient(90deg, var(--minor)) center / 20px 20px,
    radial-gradient(transparent 65%, rgb(4 22 66 / 0.3));
}

/* The Recount button is among the tools, unless the header is too narrow for it. */
.desk { display: flex }
.desk .demand { display: none; height: auto; padding: 0 0.3rem; border-width: 1px 0 0 1px }

.clerk {
  display: grid;
  flex: 1;
  place-content: center;
  height: 2.6rem;
  margin: 0;
  padding: 0 1rem;
  border-top: 1px solid var(--rule);
  font-size: 0.9rem;
  line-height: 1.25;
  text-align: center;
}

.ladder {
  display: flex;
  flex: 1;
  justify-content: center;
  gap: 1.1rem;
  margin: 0;
  padding: 0;
  list-style: none;
  color: var(--muted-foreground);
  font-size: 0.72rem;
  text-transform: uppercase;
  white-space: nowrap;
}

.ladder li { display: flex; align-items: center; gap: 0.45rem; margin: 0 }
.ladder li::before { content: ""; width: 0.55rem; height: 0.55rem; border: 1px solid; rotate: 45deg }
.ladder .carried::before { background: #fff }
.ladder [aria-current="true"] { color: #fff; font-weight: 700 }
.ladder [aria-current="true"] span { border-bottom: 2px solid }

.tools { display: flex }
.tools .demand { margin-right: 0.5rem }

dialog {
  width: min(38rem, 100vw - 2rem);
  max-width: none;
  padding-bottom: 0;
  border: 2px solid #fff;
  box-shadow: 0 0 0 3px var(--paper), 0 0 0 4px var(--rule);
  color: #fff;
  font-size: 0.9rem;
}

dialog::backdrop { background: rgb(8 32 78 / 0.6) }
dialog h2 { margin-bottom: 0.75rem }

/* A dialog scrolls to its focused button as it opens, unless that's already in view. */
dialog footer {
  position: sticky;
  bottom: 0;
  display: flex;
  justify-content: end;
  gap: 0.75rem;
  margin-top: 1rem;
  padding: 0.5rem 0 1.5rem;
  background: var(--paper);
}

dialog button.primary { background: #fff; color: var(--paper) }

.record { padding: 0; list-style: none }

.record li {
  display: flex;
  align-items: center;
  gap: 0.75rem;
  min-height: 2.7rem;
  margin: 0;
  border-bottom: 1px dashed var(--rule);
}

.record span:first-child { flex: 1 }
.record .portrait { width: 54px; height: 37px }
.notes { display: grid; gap: 0.5rem; padding-left: 2rem }

@media (max-width: 1150px) {
  .ladder { gap: 0.6rem }
  .ladder li:not([aria-current="true"]) span { display: none }
}

@media (max-width: 820px), (max-height: 520px) {
  body { padding: 0 }
  main { height: 100dvh; border: 0; box-shadow: none }
  main > header { gap: 0 0.5rem; padding: 0 0.25rem 0 0.75rem }
  h1, h2 { font-size: 1rem; letter-spacing: 0.08em }
  .clerk { height: 2.2rem; padding: 0 0.5rem; font-size: 0.75rem }
}

@media (max-width: 600px) {
  main > header { flex-wrap: wrap; justify-content: space-between }
  .ladder { flex-basis: 100%; order: 1; justify-content: start; padding-bottom: 0.3rem }
  .clerk { height: 3.9rem }
  .tools .demand { display: none }
  .desk .demand { display: block }
}

@media (max-width: 350px) {
  .clerk { font-size: 0.68rem }
}

/* A high-contrast theme would take away the paper, and leave the ink white. */
@media (forced-colors: active) {
  canvas, svg:not(button *), progress, figcaption {
    forced-color-adjust: none;
    background-color: var(--paper) !important;
  }

  /* Their ink goes right to their edges. */
  svg:not(button *), progress { outline: 2px solid var(--paper) }
  .ladder .carried::before { background: CanvasText }
}
