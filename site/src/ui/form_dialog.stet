// The dialog that every form is in. A click outside it does nothing, so no typing is lost that way.
import widgets/dialog
import ../records/changes { Change }
import ../store

// `change` is what the form would do as it's filled in now. `on.done` comes once that has been
// made.
pub view FormDialog(title: Str, accept: Str, change: Change, on.close, on.done, children: view()) {
  var problem: Text? = none

  task clear_problem {
    restart on change

    @problem = none
  }

  fn submit() {
    @problem = store.attempt(change)
    if @problem is not none { return }
    on.done()
    on.close()
  }

  <dialog.AlertDialog aria-label={title} class="form-dialog" on.close={on.close()}>
    <form on.submit={submit()}>
      <h2>{title}</h2>
      children()
      if @problem is some(message) { <p class="alert danger" role="alert">{message}</p> }
      <footer>
        <button type="button" on.click={on.close()}>"Cancel"</button>
        <button class="primary">{accept}</button>
      </footer>
    </form>
  </dialog.AlertDialog>
}
