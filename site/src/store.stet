// The page's register, and the one way that screens change it. store/ has how it's saved, Undo, and
// the day that it's counted to.
import widgets/toasts
import ./records/changes { Change }
import ./records/worklist { worklist_of }
import ./store/history
import ./store/saving

pub live register = saving.register
pub live rules = @register.rules
pub live worklist = worklist_of(@register)

// Makes and announces a change. If it's refused, this returns why.
pub fn attempt(change: Change) -> Text? {
  saving.catch_up()
  before = copy @register
  saving.change_register(change) catch refusal { return refusal.message }
  if saving.status is :overtaken {
    toasts.show("{change.news()}, but only in this tab", kind: :warning)
  } else if before != @register {
    history.record(before, change.news())
  }

  none
}

// The same, for a change that has no form to show a refusal in.
pub fn make(change: Change) {
  if attempt(change) is some(problem) { toasts.show(problem, kind: :error) }
}
