p { margin: 0; font: .8rem/1.5 var(--mono); overflow-wrap: anywhere }
.variable { line-height: 1.55rem }
.call { color: var(--muted-foreground) }
.stand-in, .built-in { display: block; font-size: .76rem; font-style: italic; color: var(--tone) }
