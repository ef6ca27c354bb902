// A type is colored the same way wherever it appears, by how far it is from the tray.
import ../browsing
import ../session

pub table Standing | words: Str {
  held             | "In your tray"
  reachable        | "Within reach"
  unreachable      | "Out of reach"
}

pub fn standing_of(name: Str) -> Standing {
  if session.tray.has(name) { return :held }
  if session.reach.has(name) { :reachable } else { :unreachable }
}

// A type's name, which opens its entry.
pub view TypeLink(name: Str) {
  <a
    class="type {standing_of(name).name}"
    href="?type={name}"
    on.click={
      // With one of these held, the browser opens the link in another tab or window.
      if event.ctrl or event.meta or event.shift { return }
      event.prevent_default()
      browsing.open(name)
    }
  >
    {name}
  </a>
}

// The shapes differ as well as the colors.
pub view Dot(standing: Standing) {
  <span class="dot {standing.name}" role="img" aria-label={standing.words}></span>
}
