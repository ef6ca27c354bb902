// What the page's text fields have in common.
import browser

// With a field's old text selected, typing replaces it.
pub fn select_all() {
  if document.active_element?.as<HTMLInputElement>() is some(field) { field.select() }
}
