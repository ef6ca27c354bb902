.naming { width: 28rem; max-width: calc(100vw - 1.5rem) }
.naming h2 { margin-bottom: .9rem; overflow-wrap: anywhere }
input { font-family: var(--mono) }
p { margin: 0; font-size: .84rem; overflow-wrap: anywhere }
.refusal { color: var(--lack) }
