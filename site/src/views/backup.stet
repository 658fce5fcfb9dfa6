// Saves the book as a file, or opens one, which is also how it gets to another device.
import browser
import icons { Icon }
import router
import uploads
import ../rules/book { read_backup }
import ../rules/days { date_of }
import ../state
import ./forms { FormDialog }
import ./trip_form { offer_to_replace }

pub view BackupDialog(on.close) {
  var is_unreadable = false

  fn restore(file: File) {
    text = await Files.read_text(file) else ""
    book = read_backup(text) else {
      @is_unreadable = true
      return
    }

    @is_unreadable = false
    if not await offer_to_replace(book) { return }
    router.push("/")
    await on.close()
  }

  <FormDialog title="Back up or restore" on.close={on.close()}>
    <p>
      "The book is kept only in this browser. Download a copy to keep it safe, or to open it on your phone or your helper's computer."
    </p>
    if @is_unreadable {
      <p class="alert danger" role="alert">
        "That file isn't a Box Book backup. Nothing has changed."
      </p>
    }
    <footer>
      <button on.click={on.close()}>"Close"</button>
      <uploads.FileButton
        accept=".json,application/json"
        multiple={false}
        on.files={if value.first() is some(file) { await restore(file) }}
      >
        <Icon name={icons.upload}/>"Open a backup"
      </uploads.FileButton>
      <button class="primary" autofocus on.click={download()}>
        <Icon name={icons.download}/>"Download"
      </button>
    </footer>
  </FormDialog>
}

fn download() {
  Files.download(File([state.backup_text()], "box-book-{date_of(state.today)}.json"))
}
