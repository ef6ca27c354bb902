// Where signatures are pasted and edited. Nothing changes until the draft is used.
import router
import uploads
import extra/code_view { Mark }
import widgets/dialog
import widgets/toasts
import ../actions
import ../notation/listing { Listing, read_listing }
import ../saving
import ../shelf { Shelf }

const max_problems_shown = 50

// The shelf whose listing is being edited.
var editing: Shelf? = none

pub fn open(shelf: Shelf) { @editing = shelf }

pub view Editor() {
  if @editing is some(shelf) { <EditorDialog shelf={shelf}/> }
}

view EditorDialog(shelf: Shelf) {
  var first_draft = saving.source_on(shelf)
  var draft = @first_draft
  live listing = read_listing(@draft)
  live marks =
    @listing.problems.map(problem => Mark { line: problem.line, start: 0, end: problem.width })
  live is_changed = @draft != saving.source_on(shelf)

  task guard_draft {
    run while @is_changed

    await router.ask_before_leaving("Leave without using these signatures?")
  }

  fn may_discard() -> Bool {
    if not @is_changed { return true }
    await dialog.confirm(
      "Discard your changes?",
      accept: "Discard",
      decline: "Keep editing",
      is_destructive: true,
    )
  }

  action cancel() {
    skip if running

    if await may_discard() { @editing = none }
  }

  action restore() {
    skip if running

    if await may_discard() { @draft = shelf.original() }
  }

  action add_file(file: File) {
    queue if running

    text = await Files.read_text(file) else {
      toasts.show("That file isn't UTF-8 text.", kind: :error)
      return
    }

    @draft = if @draft.is_blank() { text } else { "{@draft}\n{text}" }
  }

  action use_draft() {
    skip if running

    if saving.source_on(shelf) != @first_draft
        and not await dialog.confirm(
          "Replace the other tab's signatures?",
          detail: "Another tab has changed them since you began editing.",
          accept: "Replace",
          decline: "Keep editing",
          is_destructive: true,
        ) {
      return
    }

    lost = actions.use_source(shelf, @draft) else return
    if lost > 0 {
      toasts.show(
        "The change took {lost.with_noun("thing", "things")} out of your tray.",
        kind: :warning,
      )
    }

    @editing = none
  }

  <dialog.AlertDialog class="editor" aria-label="Edit signatures" on.close={cancel()}>
    <h2>"{shelf.title} signatures"</h2>
    <div class="sides">
      <div class="draft">
        <code_view.CodeField
          id="draft"
          aria-label="Signatures"
          placeholder="Paste here, one signature to a line. Escape leaves this field."
          autofocus
          language="python"
          value={edit @draft}
          marks={@marks}
          // Tab indents here, so Escape has to lead out of the field without closing the dialog.
          on.keydown.escape.prevent={Window.focus("tally")}
        />
        <Report listing={@listing} draft={@draft}/>
      </div>
      <NotationGuide/>
    </div>
    <footer>
      <uploads.FileButton class="ghost" on.files={for file in value { add_file(file) }}>
        "Add from a file"
      </uploads.FileButton>
      if shelf != :own and @draft != shelf.original() {
        <button class="ghost" on.click={restore()}>"Restore the example"</button>
      }
      <button class="cancel" on.click={cancel()}>"Cancel"</button>
      <button class="primary" on.click={use_draft()}>"Use these signatures"</button>
    </footer>
  </dialog.AlertDialog>
}

view Report(listing: Listing, draft: Str) {
  fn go_to(line: Int) {
    Window.focus("draft")
    Window.place_caret("draft", draft.lines()[..line].join("\n"))
  }

  // A generic function counts once, however many uses it has.
  plain = listing.library.functions.count(function => function.origin is none)
  functions = (plain + listing.library.own_generic_count()).with_noun("function", "functions")
  types = listing.library.types.size.with_noun("type", "types")
  skipped = listing.problems.size

  <p id="tally" class="tally" role="status" tabindex="-1">
    "{functions} and {types}."
    if skipped > 0 {
      <strong>" {skipped.with_noun("line", "lines")} will be skipped."</strong>
    }
  </p>
  <ul class="problems">
    for problem in listing.problems[..min(skipped, max_problems_shown)] {
      <li>
        <button class="link" on.click={go_to(problem.line)}>"Line {problem.line}"</button>
        ": {problem.reason}"
      </li>
    }
  </ul>
}

const notation: List<(Text, Text)> = [
  ("open(name: FileName) -> File", "A function. Its parameters needn't have names."),
  ("Image.resize(Size) -> Image", "A method, which needs an Image too."),
  ("new Canvas(Size)", "A constructor."),
  ("static Font.system() -> Font", "This needs no Font."),
  ("save(Image, quality?: Quality)", "An optional parameter, and no result."),
  ("type Bitmap extends Image", "A subtype. Put commas between several parents."),
  (
    "List<T>.first() -> T",
    "A lone capital in brackets is a variable, for any type that's written.",
  ),
  ("last[Item](list[Item]) -> Item", "So is a name that's listed after the function's."),
  ("type Stack<T> extends List<T>", "A parent for every such Stack."),
  ("find(Url) -> Image?", "An Optional<Image>, as is Image | None."),
  ("fetch(Url) -> Promise<File>", "await is built in, as is unwrap for an Optional or a Result."),
  ("try FileName, Size -> Bitmap", "A question to offer above the map."),
  ("close(File)  # Ends it.", "A note for the reference."),
]

view NotationGuide() {
  <dl class="guide" aria-label="The notation">
    for at, (sample, meaning) in notation key at {
      <dt>{sample}</dt>
      <dd>{meaning}</dd>
    }
  </dl>
}
