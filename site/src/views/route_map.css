.map {
  position: relative;
  height: clamp(11rem, 28dvh, 17rem);
  margin: 0;
  overflow: hidden;
  border: 1px solid var(--border);
  border-radius: .75rem;
  background: radial-gradient(var(--border) 1px, transparent 1.2px) 0 0 / 16px 16px, var(--sheet);
}

.map > p { display: grid; place-items: center; height: 100%; margin: 0; padding: 1rem; text-align: center }
.other { font-size: inherit; pointer-events: auto }
.supposed { --tone: var(--muted-foreground) }

figcaption { position: absolute; inset: auto 8rem .45rem .75rem; display: flex; flex-wrap: wrap; align-items: baseline; gap: 0 .9rem; font-size: .74rem; color: var(--muted-foreground); pointer-events: none }
.key::before { content: ""; display: inline-block; width: .9rem; height: .6rem; margin-inline-end: .35rem; border: 1.5px solid var(--tone); border-radius: 3px }
.key.held::before { background: var(--tone) }
.key.supposed::before, .key.unreachable::before { border-style: dashed }

.line { fill: none; stroke: color-mix(in srgb, var(--tone) 70%, var(--sheet)); stroke-width: 2; stroke-linecap: round; stroke-linejoin: round }
.stop { cursor: pointer; --ink: var(--tone) }
.stop text { font-family: var(--mono); text-anchor: middle; fill: var(--ink) }
.maker { font-size: 12px }
.label { font-size: 14px; font-weight: 700 }
.box { fill: color-mix(in srgb, var(--tone) 8%, var(--sheet)); stroke: var(--tone); stroke-width: 1.5 }
.stop:hover .box { stroke-width: 3 }
.halo { fill: var(--tone); opacity: .22 }
.stop.held { --ink: var(--sheet) }
.held .box { fill: var(--tone) }
.supposed .box, .unreachable .box { stroke-dasharray: 5 3 }
.unreachable .box { fill: color-mix(in srgb, var(--tone) 15%, var(--sheet)); stroke-width: 2 }

@media (prefers-reduced-motion: no-preference) {
  .box, .line, text { transition: fill .35s, stroke .35s }
}
