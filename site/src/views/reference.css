.reference { position: relative; min-width: 0; min-height: 20rem; padding: 1.25rem 1.5rem 3rem .75rem; outline: none }

/* Opening a type scrolls just far enough to show this much of its entry. */
#reference-top { position: absolute; top: 0; width: 1px; height: 20rem }

header { display: flex; flex-wrap: wrap; align-items: start; justify-content: space-between; gap: .5rem 1rem }
h2 { margin: 0; font-size: 1.45rem }
h2.type-name { font-family: var(--mono); overflow-wrap: anywhere }
hgroup p { margin: .2rem 0 0; color: var(--muted-foreground) }
.standing { color: var(--tone) }
section { margin-top: 1.25rem }
h3 { margin: 0 0 .5rem; font-size: 1.1rem }
h4, .relatives { margin: .7rem 0 .4rem; font: .86rem/1.8 var(--font-sans); color: var(--muted-foreground) }
.relatives + .relatives { margin-top: 0 }

@media (max-width: 700px) {
  .reference { padding-inline: 1rem }
}
