.script { width: 42rem; max-width: calc(100vw - 1.5rem) }
