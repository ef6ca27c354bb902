.index { position: sticky; top: 0; display: flex; flex-direction: column; gap: .5rem; max-height: 100dvh; padding: 1.25rem .75rem 1rem 1.5rem }
.tree { min-height: 0; max-height: calc(100dvh - 8rem); border: 0; background: none }
.entry { font: .82rem var(--mono) }

@media (max-width: 700px) {
  .index { position: static; padding: 1rem 1rem 0 }
  .tree { max-height: 9.5rem; border: 1px solid var(--border); border-radius: var(--radius) }
}
