// Says that the saved work couldn't be read, and offers its text so that a listing can be rescued.
import extra/code_view
import ../damage

pub view DamageNotice(text: Str) {
  var was_copied: Bool? = none

  action copy_text() {
    skip if running

    @was_copied = await Clipboard.write(text)
  }

  <div class="damage">
    <div class="row">
      <p role="alert">"Your saved work couldn't be read."</p>
      <button class="small" on.click={copy_text()}>"Copy the old text"</button>
      <button class="ghost small" on.click={damage.dismiss_unread()}>"Dismiss"</button>
      <span class="muted" role="status">
        match @was_copied {
          none => ""
          some(true) => "Copied."
          some(false) => "This browser wouldn't copy it, so please select it here."
        }
      </span>
    </div>
    if @was_copied == false {
      <code_view.Lines text={text} title="The old text" line_numbers={false} wrap/>
    }
  </div>
}
