.masthead { display: flex; flex-wrap: wrap; align-items: center; gap: .5rem 1rem; padding: .65rem 1.25rem .65rem 1.5rem; border-bottom: 1px solid var(--border); background: var(--sheet) }
h1 { margin: 0 auto 0 0; font-size: 1.5rem }
em { color: var(--tone) }
select { width: auto }
.row { --gap: .4rem }

@media (max-width: 700px) {
  .masthead { padding-inline: 1rem }
  h1 { font-size: 1.3rem }
  .libraries { order: 1; width: 100% }
}
