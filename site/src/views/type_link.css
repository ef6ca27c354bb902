.type { padding: .1em .35em; border-radius: .35em; font-family: var(--mono); text-decoration: none; color: var(--tone); background: color-mix(in srgb, var(--tone) 9%, transparent) }
.type:hover { text-decoration: underline }
.type.held { font-weight: 600; background: color-mix(in srgb, var(--tone) 15%, transparent) }

.dot { flex: none; display: inline-block; width: .6rem; height: .6rem; border: 1.5px solid var(--tone); border-radius: 50% }
.dot.held { background: var(--tone) }
.dot.unreachable { height: 2px; border: 0; border-radius: 0; background: var(--tone) }
