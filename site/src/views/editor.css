.editor { width: 68rem; max-width: calc(100vw - 1.5rem) }
.sides { display: grid; grid-template-columns: minmax(0, 1fr) 17rem; gap: 1.25rem }
.draft { --code-min-height: min(26rem, 48dvh); --code-max-height: min(26rem, 48dvh) }
.tally { margin: .6rem 0 .25rem }
.tally strong { color: var(--lack) }
.problems { height: 4.5rem; margin: 0; padding: 0; overflow-y: auto; list-style: none; font-size: .84rem; overflow-wrap: anywhere }
.guide { display: block; margin: 0 }
.guide dt { font: .78rem var(--mono); color: var(--could); white-space: pre-wrap }
.guide dd { margin: .15rem 0 .9rem; font-size: .82rem; color: var(--muted-foreground) }
footer { flex-wrap: wrap }
.cancel { margin-inline-start: auto }

@media (max-width: 800px) {
  .sides { grid-template-columns: minmax(0, 1fr); gap: .5rem }
  .draft { --code-min-height: 36dvh; --code-max-height: 36dvh }
  .problems { height: auto; max-height: 4.5rem }
  .guide { max-height: 8rem; overflow-y: auto }
}
