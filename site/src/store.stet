// The page's register, which the browser saves.
import storage
import extra/undo
import widgets/toasts
import ./records/changes { Change, apply }
import ./records/register { Register }
import ./records/sample { sample_register }
import ./records/worklist { worklist_of }

// `news` is what the page said of the change that made this register.
data Version { register: Register, news: Text }

// Each step of Undo is a whole register, so only so many are kept.
var history = undo.History<Version>.new(max_steps: 30)
var latest_news = ""

const slot_key = "register"

live slot = storage.slot(
  slot_key,
  sample_register(),
  shows_notice: false,
  on.outside_change: forget_history(),
)

// After a failed save, the slot keeps this tab's changes and no longer hears of another's. So this
// tab watches for those itself, and then keeps its own register apart until it's reloaded.
live other_tabs = storage.watch(slot_key, on.outside_change: catch_up())
var last_stored: Text? = none
var overtaken: Register? = none

pub live register = @overtaken else @slot.value
pub live rules = @register.rules
pub live worklist = worklist_of(@register)
pub live has_save_failed = @slot.has_failed
pub live is_overtaken = @overtaken is not none
pub live is_unreadable = @slot.is_unreadable
pub live can_undo = @history.can_undo()
pub live can_redo = @history.can_redo()

// Makes and announces a change. If it's refused, this returns why.
pub fn attempt(change: Change) -> Text? {
  catch_up()
  if edit @overtaken is some(unsaved) {
    apply(edit unsaved, change) catch refusal { return refusal.message }
    toasts.show("{change.news()}, but only in this tab", kind: :warning)
    return none
  }

  before = copy @register
  @slot.change(saved => apply(edit saved, change)) catch refusal { return refusal.message }
  if before != @register {
    @history.record(Version { register: before, news: @latest_news })
    @latest_news = change.news()
    announce(@latest_news)
  }

  none
}

// The same, for a change that has no form to show a refusal in.
pub fn make(change: Change) {
  if attempt(change) is some(problem) { toasts.show(problem, kind: :error) }
}

// Only the latest change has this toast, since its button undoes whatever was done last.
action announce(news: Text) {
  restart if running

  if await toasts.show_with_button(news, "Undo", duration: 6s) { step_back() }
}

pub fn step_back() { travel(is_back: true) }
pub fn step_forward() { travel(is_back: false) }

fn travel(is_back: Bool = true) {
  catch_up()
  var shown = Version { register: @register, news: @latest_news }
  has_moved = if is_back { @history.undo(edit shown) } else { @history.redo(edit shown) }
  if has_moved {
    // What has changed may not be on this screen.
    toasts.show(if is_back { "Undone: {@latest_news}" } else { "Redone: {shown.news}" })
    @latest_news = shown.news
    @slot.set(shown.register)
  }

  announce.stop()
}

// Returns each saved text that couldn't be read, the latest first. The slot leaves one where it is
// until the next save, and then keeps it under "register.unread", "register.unread.2" and so on.
pub fn unreadable_texts() -> List<Text> {
  var keys = Storage.keys(:local).filter(key => key.starts_with("{slot_key}.unread"))
  keys.sort_by(key => (key.size, key[..]))
  if @is_unreadable { keys.push(slot_key) }
  Set.of(keys.reversed().filter_map(key => Storage.get(:local, key))).into_list()
}

// This comes before every save, since the news of another tab's may still be on its way.
fn catch_up() {
  if @is_overtaken { return }
  stored = Storage.get(:local, slot_key)
  if not @has_save_failed {
    @last_stored = stored
    @slot.read_again()
  } else if stored != @last_stored {
    @overtaken = @slot.value
    forget_history()
  }
}

// An Undo after another tab's change would erase that tab's work.
fn forget_history() {
  @history.clear()
  announce.stop()
}
