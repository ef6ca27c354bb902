.tray { outline: none }
.tray > p { margin: .5rem 0 0 }
header { display: flex; align-items: center; justify-content: space-between }
.argument { display: inline-flex; align-items: center; gap: .35rem; margin: .25rem .6rem 0 0; font: .74rem var(--mono); color: var(--muted-foreground) }
.argument select { width: auto; height: 1.6rem; min-height: 0; padding-block: 0; font: inherit }
.buttons { display: flex }
.clash { display: block; font-size: .76rem; color: var(--lack); overflow-wrap: anywhere }
