// Moving to another screen from code, which has to ask about unsaved work as a link does.
import router
import widgets/dialog

// What to ask before leaving, while the screen has something to lose.
var question: Text? = none
pub live has_unsaved_work = @question is not none

// Draw this for as long as there's unsaved work.
pub view AskBeforeLeaving(words: Str) {
  task guard {
    @question = words
    on_exit(() => @question = none)
    await router.ask_before_leaving(words)
  }
}

pub action go_to(address: Href, is_replacing: Bool = false) {
  skip if running

  if @question is some(words) and not await dialog.confirm(words, accept: "Leave") { return }
  if is_replacing { router.replace(address) } else { router.push(address) }
}
