// The dialog that a form is in. A click outside it does nothing, so no typing is lost that way.
import widgets/dialog
import ../records/changes { Change }
import ../store

// `change` is what the form would do as it's filled in now. `on.done` comes once that has been
// made.
pub view FormDialog(title: Str, accept: Str, change: Change, on.close, on.done, children: view()) {
  live sending = submission(change)

  fn submit() {
    if not @sending.submit(change) { return }
    on.done()
    on.close()
  }

  <dialog.AlertDialog aria-label={title} class="form-dialog" on.close={on.close()}>
    <form on.submit={submit()}>
      <h2>{title}</h2>
      children()
      if @sending.refusal is some(message) { <p class="alert danger" role="alert">{message}</p> }
      <footer>
        <button type="button" on.click={on.close()}>"Cancel"</button>
        <button class="primary">{accept}</button>
      </footer>
    </form>
  </dialog.AlertDialog>
}

// Makes a form's change. If that's refused, it keeps the reason until the form's `entries` change.
pub helper submission<T: Equal + Copy + Owned>(entries: T) {
  pub var refusal: Text? = none

  task clear_refusal {
    restart on entries

    @refusal = none
  }

  // Returns whether the change was made.
  pub fn submit(change: Change) -> Bool {
    @refusal = store.attempt(change)
    @refusal is none
  }
}
