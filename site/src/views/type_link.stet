import ../browsing

// A type's name, which opens its page.
pub view TypeLink(name: Str) {
  <a class="type" href="?type={name}" on.click.prevent={browsing.open(name)}>{name}</a>
}
