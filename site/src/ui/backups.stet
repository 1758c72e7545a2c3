// Getting the register out of the browser and back in, and starting afresh.
import browser
import icons { Icon }
import json
import uploads
import widgets/dialog
import widgets/menus
import ../records/export { service_csv }
import ../records/register { Register }
import ../records/sample { sample_register }
import ../service/days { date_of }
import ../store
import ../store/calendar
import ../store/saving
import ../store/unreadable
import ./leaving

pub view FilesMenu() {
  var is_restoring = false

  <menus.Menu aria-label="Files" class="ghost icon">
    view label() { <Icon name={icons.folder_down}/> }
    <menus.MenuItem on.click={download_service()}>"Download service as CSV"</menus.MenuItem>
    <menus.MenuItem on.click={download_backup()}>"Download a backup"</menus.MenuItem>
    <menus.MenuItem on.click={@is_restoring = true}>"Restore a backup"</menus.MenuItem>
    <UnreadableItems/>
    <menus.MenuItem on.click={replace_with(Register(), "an empty one")}>
      "Start an empty register"
    </menus.MenuItem>
    <menus.MenuItem on.click={replace_with(sample_register(), "the sample")}>
      "Load the sample fund"
    </menus.MenuItem>
  </menus.Menu>
  if @is_restoring { <RestoreDialog on.close={@is_restoring = false}/> }
}

// This is only drawn while the menu is open, so storage is read afresh each time.
view UnreadableItems() {
  var texts = unreadable.texts()

  for index, text in @texts key index {
    <menus.MenuItem on.click={Files.download(File([text], "unreadable-register.txt"))}>
      if index == 0 {
        "Download the unreadable register"
      } else {
        "Download an earlier unreadable register ({index})"
      }
    </menus.MenuItem>
  }
}

pub view SampleNotice() {
  if store.register.is_sample {
    <div class="alert sample-notice">
      <span>
        "This is an invented fund to explore. Open a member to see how their service adds up. All that you enter stays in this browser."
      </span>
      <button class="small" on.click={replace_with(Register(), "an empty one")}>
        "Start my own register"
      </button>
    </div>
  }
}

fn download_service() {
  Files.download(
    File([service_csv(store.register, calendar.as_of)], "service-{date_of(calendar.as_of)}.csv")
  )
}

fn download_backup() {
  Files.download(File([json.encode(store.register)], "register-{date_of(calendar.today)}.json"))
}

action replace_with(register: Register, name: Text) {
  skip if running

  members = store.register.members.size.with_noun("member", "members")
  way_back = if saving.status is :overtaken {
    "This tab has no Undo to bring back its unsaved changes."
  } else {
    "Undo brings them back until you close or reload the page."
  }

  detail = "Its {members}, its employers and its rules will go. {way_back}"
  is_expendable = store.register == sample_register() or store.register == Register()
  if is_expendable
      or await dialog.confirm(
        "Replace this register with {name}?",
        detail,
        accept: "Replace",
        is_destructive: true,
      ) {
    store.make(:replace_all(register))
    leaving.go_to("/")
  }
}

view RestoreDialog(on.close) {
  var problem: Text? = none

  fn restore(files: [File]) {
    text = await Files.read_text(files.first() else return)
    if json.try_decode<Register>(text else "") is some(register) {
      replace_with(register, "the backup")
      await on.close()
    } else {
      @problem = "That isn't a backup from this page, or it's damaged. Nothing has changed."
    }
  }

  <dialog.Dialog aria-label="Restore a backup" class="form-dialog" on.close={on.close()}>
    <form on.submit={on.close()}>
      <h2>"Restore a backup"</h2>
      <FileChooser accept=".json" on.files={await restore(value)}/>
      if @problem is some(message) { <p class="alert danger" role="alert">{message}</p> }
      <footer><button>"Cancel"</button></footer>
    </form>
  </dialog.Dialog>
}

pub view FileChooser(accept: Str, on.files: List<File>) {
  <uploads.DropZone class="empty" on.files={on.files(value)}>
    <uploads.FileButton accept={accept} multiple={false} on.files={on.files(value)}>
      "Choose a file"
    </uploads.FileButton>
    <small>"or drop it here"</small>
  </uploads.DropZone>
}
