.suggestion { display: flex; flex-direction: column; gap: .6rem; padding-bottom: .5rem; outline: none }
.suggestion > *, .missing { margin: 0; overflow-wrap: anywhere }
.outcome { padding: .6rem .75rem; border: 1px solid color-mix(in srgb, var(--tone) 35%, transparent); border-radius: var(--radius); line-height: 1.7; background: color-mix(in srgb, var(--tone) 5%, transparent) }
.gap, .avoided { display: flex; align-items: center; justify-content: space-between; gap: .75rem }
.avoided { font-size: .84rem; color: var(--muted-foreground) }
.or { font: italic 1rem/1 var(--font-heading); text-align: center; color: var(--muted-foreground) }
.input-row { display: flex; flex-wrap: wrap; align-items: baseline; gap: 0 .35rem }
.wanted { margin: 0; font-size: .82rem; color: var(--muted-foreground) }
button { flex: none }

/* The buttons stay in sight under a long list. */
.actions { position: sticky; bottom: 0; padding-block: .6rem; background: var(--sheet) }
