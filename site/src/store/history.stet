// Undo and Redo, of the changes that this tab has made since another last saved.
import extra/undo
import widgets/toasts
import ../records/register { Register }
import ./saving

// `news` is what the page said of the change that made this register.
data Version { register: Register, news: Text }

// Each step of Undo is a whole register, so only so many are kept.
var steps = undo.History<Version>.new(max_steps: 30)
var latest_news = ""

pub live can_undo = @steps.can_undo()
pub live can_redo = @steps.can_redo()

// Announces a change that has just been made, and lets Undo go back to the register before it.
pub fn record(take before: Register, news: Text) {
  @steps.record(Version { register: before, news: @latest_news })
  @latest_news = news
  announce(news)
}

// An Undo after another tab's change would erase that tab's work.
pub fn forget() {
  @steps.clear()
  announce.stop()
}

// Only the latest change has this toast, since its button undoes whatever was done last.
action announce(news: Text) {
  restart if running

  if await toasts.show_with_button(news, "Undo", duration: 6s) { step_back() }
}

pub fn step_back() { travel(is_back: true) }
pub fn step_forward() { travel(is_back: false) }

// This is safe in an overtaken tab, since that has no step to take. Its history was forgotten as it
// was overtaken, if only just now by `catch_up`, and `store.attempt` has recorded nothing since.
fn travel(is_back: Bool = true) {
  saving.catch_up()
  var shown = Version { register: saving.register, news: @latest_news }
  has_moved = if is_back { @steps.undo(edit shown) } else { @steps.redo(edit shown) }
  if has_moved {
    // What has changed may not be on this screen.
    toasts.show(if is_back { "Undone: {@latest_news}" } else { "Redone: {shown.news}" })
    @latest_news = shown.news
    saving.put_back(shown.register)
  }

  announce.stop()
}
