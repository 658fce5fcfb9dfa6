// Shows the mailing list as a message to copy and send home.
import icons { Icon }
import widgets/dialog
import widgets/toasts
import ../letter { letter }
import ../state

pub view HelperLetter() {
  var is_open = false

  <button class="primary" on.click={@is_open = true}>
    <Icon name={icons.message_square_text}/>"Message for home"
  </button>
  if @is_open {
    text = letter(state.plan, state.notices, state.today)
    <dialog.Dialog class="form-dialog" aria-label="The mailing list" on.close={@is_open = false}>
      <h2>"The mailing list"</h2>
      <p class="muted">"Send it to your helper again whenever the plan changes."</p>
      <pre tabindex="0">{text}</pre>
      <footer>
        <button on.click={@is_open = false}>"Close"</button>
        <button class="primary" autofocus on.click={copy_letter(text)}>
          <Icon name={icons.clipboard_copy}/>"Copy"
        </button>
      </footer>
    </dialog.Dialog>
  }
}

action copy_letter(text: Text) {
  skip if running

  if await Clipboard.write(text) {
    toasts.show("Copied the mailing list.", kind: :success)
  } else {
    toasts.show("This browser wouldn't copy it. Select the text and copy that.", kind: :error)
  }
}
