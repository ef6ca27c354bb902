.editor { width: 68rem; max-width: calc(100vw - 1.5rem) }
.sides { display: grid; grid-template-columns: minmax(0, 1fr) 17rem; gap: 1.25rem }
.draft { --code-min-height: min(26rem, 48dvh); --code-max-height: min(26rem, 48dvh) }
.tally { margin: .6rem 0 .25rem }
.tally strong { color: var(--lack) }
.problems { height: 4.5rem; margin: 0; padding: 0; overflow-y: auto; list-style: none; font-size: .84rem; overflow-wrap: anywhere }
.guide { display: block; max-height: min(33rem, 66dvh); margin: 0; overflow-y: auto }
.guide dt { font: .78rem var(--mono); color: var(--could); white-space: pre-wrap }
.guide dd { margin: .15rem 0 .9rem; font-size: .82rem; color: var(--muted-foreground) }
footer { flex-wrap: wrap }
.cancel { margin-inline-start: auto }

/* With room for two columns, the whole guide shows beside the draft. */
@media (min-width: 1200px) {
  .editor { width: 84rem }
  .sides { grid-template-columns: minmax(0, 1fr) 33rem }
  .guide { columns: 2; max-height: none; overflow-y: visible }
  .guide dt { break-after: avoid }
  .guide dd { break-inside: avoid }
}

@media (max-width: 800px) {
  .sides { grid-template-columns: minmax(0, 1fr); gap: .5rem }
  .draft { --code-min-height: 36dvh; --code-max-height: 36dvh }
  .problems { height: auto; max-height: 4.5rem }
  .guide { max-height: 8rem; overflow-y: auto }
}
