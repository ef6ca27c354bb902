.script { width: 42rem; max-width: calc(100vw - 1.5rem) }
.script h2 { margin-bottom: .9rem }
