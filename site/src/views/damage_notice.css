.damage { --code-max-height: 8rem; display: grid; grid-template-columns: minmax(0, 1fr); gap: .5rem; padding: .5rem 1.25rem .5rem 1.5rem; border-bottom: 1px solid var(--border); background: color-mix(in srgb, var(--lack) 10%, var(--sheet)) }
p { margin: 0 }
.row > p { font-weight: 600; color: var(--lack) }

@media (max-width: 700px) {
  .damage { padding-inline: 1rem }
}
