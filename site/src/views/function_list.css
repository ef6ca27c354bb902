.functions { margin: 0; padding: 0; list-style: none; overflow: clip; border: 1px solid var(--border); border-radius: var(--radius); background: var(--sheet) }
.function { display: flex; align-items: center; justify-content: space-between; gap: 1rem; margin: 0; padding: .55rem .8rem; box-shadow: 0 1px var(--border) }
.signature { margin: 0; font: .84rem/1.75 var(--mono); color: var(--muted-foreground); overflow-wrap: anywhere }
.signature b { color: var(--foreground) }
.note { margin: 0; font-size: .84rem; color: var(--muted-foreground) }
.note strong { font-weight: 600; color: var(--could) }
.possible { box-shadow: 0 1px var(--border), inset 3px 0 var(--have) }
.follow { flex: none; color: var(--have); background: color-mix(in srgb, var(--have) 12%, transparent) }
.follow:hover { color: var(--sheet); background: var(--have) }
.verdict { flex: 0 1 auto; max-width: 32%; margin: 0; font-size: .78rem; text-align: end; color: var(--muted-foreground) }
.possible .verdict { color: var(--have) }

@media (max-width: 700px) {
  .function:has(.verdict) { flex-direction: column; align-items: start; gap: .1rem }
  .verdict { max-width: none; text-align: start; font-style: italic }
}
