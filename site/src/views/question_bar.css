.question { display: flex; flex-wrap: wrap; gap: .6rem 1rem }
.half { display: grid; flex: 1 1 17rem; grid-template-columns: auto minmax(0, 1fr); align-items: center; gap: 0 .7rem }
.half.held { flex-grow: 4 }
.lead { font: italic 1.35rem var(--font-heading); white-space: nowrap }
.half :global(input), .half :global(.chip), .half :global([role=option]) { font-family: var(--mono) }
.half :global(.chip) { font-weight: 600; color: var(--tone); background: color-mix(in srgb, var(--tone) 15%, transparent) }
.goal :global(input) { font-weight: 600; color: var(--tone) }
.goal :global(input::placeholder) { font-weight: 400 }

.questions { display: flex; align-items: center; gap: .3rem; overflow-x: auto; margin: -3px; padding: 3px; font-size: .84rem; scrollbar-width: thin }
.questions span { margin-inline-end: .3rem }
.questions button { flex: none; font-size: .82rem; font-weight: 400 }

@media (max-width: 700px) {
  .half { grid-template-columns: 5.2rem minmax(0, 1fr) }
}
