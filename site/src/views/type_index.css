.index { display: flex; flex-direction: column; gap: .5rem; min-height: 0; padding: 1.25rem .75rem 0 1.5rem }
.tree { min-height: 0; max-height: 80dvh; border: 0; background: none }
.possible { flex: none; justify-content: start }
.entry { min-width: 0; margin-inline-start: .25rem; overflow: hidden; font: .82rem/1.5 var(--mono); text-overflow: ellipsis; white-space: nowrap }

@media (max-width: 700px) {
  .index { position: static; padding: 1rem 1rem 0 }
  .tree { max-height: 9.5rem; border: 1px solid var(--border); border-radius: var(--radius) }
}
