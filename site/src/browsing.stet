// Which part of the reference is open. The type is in the address, so that Back retraces one's
// steps.
import router
import ./session

pub var query = ""

pub live open_type: Text? = if router.query("type") is some(name)
    and session.library.types.has(name) {
  name
} else {
  none
}

pub fn search(text: Str) { @query = text }

pub fn open(name: Str) {
  @query = ""
  router.step("?type={name}")
  Window.scroll_into_view("reference-top")
}

pub fn open_possible_calls() {
  @query = ""
  router.step("?")
  Window.scroll_into_view("reference-top")
}

// Otherwise the search's results would hide the page that Back has gone to.
task end_search {
  restart on router.url

  @query = ""
}
