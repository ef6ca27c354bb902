@import "stet/look";

@palette { color: #5048c8; gray: warm }

:root {
  --font-heading: "Iowan Old Style", "Palatino Linotype", Palatino, Georgia, "Liberation Serif", serif;
  --mono: ui-monospace, "SF Mono", Menlo, Consolas, "DejaVu Sans Mono", monospace;
  --paper: light-dark(#faf8f3, #171614);
  --sheet: light-dark(#fff, #201f1c);

  /* Green is what you have, violet is what you could make, and orange is what's missing. */
  --have: light-dark(#126b4a, #62d2a2);
  --could: light-dark(#4a42bd, #aeaaff);
  --lack: light-dark(#ad4310, #ffa070);
}

body { background: var(--paper) }

.held { --tone: var(--have) }
.reachable { --tone: var(--could) }
.unreachable { --tone: var(--lack) }

.welcome { display: grid; place-content: center; justify-items: center; gap: 1rem; max-width: 30rem; margin-inline: auto; padding: 4rem 1rem; text-align: center }
.welcome > * { margin: 0 }
.welcome h2 { font-size: 1.9rem }
.welcome pre { text-align: start }

/* A narrow window stacks the parts, and scrolls as a whole. */
.asking { display: flex; flex-direction: column; gap: .7rem; padding: 1rem }
.side-panel { display: flex; flex-direction: column; gap: 1.25rem; padding: 1.1rem 1rem; border-block: 1px solid var(--border); background: var(--sheet) }
.side-panel h2 { margin: 0; font-size: 1.25rem }
h2, h3 { font-family: var(--font-heading) }

@media (min-width: 701px) {
  .book { display: grid; grid-template-columns: 15rem minmax(0, 1fr) }
}

/* In a wide one each part scrolls by itself, so that the tray stays in sight. */
@media screen and (min-width: 1001px) {
  .page { display: grid; grid-template-rows: auto minmax(0, 1fr); height: 100dvh; min-height: 38rem }
  .workbench { display: grid; grid-template: "asking side" auto "book side" minmax(0, 1fr) / minmax(0, 1fr) clamp(21rem, 28vw, 30rem) }
  .asking { grid-area: asking; padding: 1rem 1.5rem; border-bottom: 1px solid var(--border) }
  .side-panel { grid-area: side; overflow-y: auto; padding: 1.1rem 1.25rem 0; scroll-padding-bottom: 4rem; border-block: 0; border-inline-start: 1px solid var(--border) }
  .book { grid-area: book; grid-template-rows: minmax(0, 1fr) }
  .reference { overflow-y: auto }
}

/* The tray and the suggestion list their things in the same way. */
.things { margin: .5rem 0 0; padding: 0; list-style: none }
.thing { position: relative; display: grid; grid-template-columns: 1.35rem minmax(0, 1fr) auto; gap: .6rem; align-items: start; margin: 0; padding-block: .3rem }
.thing:not(:last-child)::before { content: ""; position: absolute; inset: 1.85rem auto -.3rem calc(.675rem - 1px); border-left: 2px solid color-mix(in srgb, var(--tone) 25%, transparent) }
.marker { display: grid; place-items: center; height: 1.35rem; margin-top: .1rem; border: 1.5px solid var(--tone); border-radius: 50%; font-size: .7rem; font-weight: 700; line-height: 1; color: var(--tone) }
.held > .marker { color: var(--sheet); background: var(--tone) }
