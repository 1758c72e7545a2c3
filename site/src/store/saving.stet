// Keeps the register in the browser's storage, which every tab shares. No tab may save over a
// change that it hasn't seen.
import storage
import ../records/changes { Change, apply }
import ../records/register { Register }
import ../records/sample { sample_register }
import ./history

// How this tab's register stands to the one that's saved.
pub type Status =
  // They're the same.
  | in_step
  // This tab has changes that couldn't be saved. Its next save may yet succeed.
  | failed
  // Another tab has saved since this one failed, so each has changes that the other lacks. This one
  // saves nothing more until it's reloaded.
  | overtaken

pub const slot_key = "register"

live slot = storage.slot(
  slot_key,
  sample_register(),
  shows_notice: false,
  on.outside_change: history.forget(),
)

// After a failed save, the slot keeps this tab's changes and no longer hears of another's. So this
// tab watches for those itself, and compares what's saved with what was when it was last in step.
live other_tabs = storage.watch(slot_key, on.outside_change: catch_up())
var text_in_step: Text? = none

// An overtaken tab keeps its register here, since any change to the slot would save it.
var own_register: Register? = none

pub live status: Status = if @own_register is not none {
  :overtaken
} else if @slot.has_failed {
  :failed
} else {
  :in_step
}

pub live register = @own_register else @slot.value
pub live is_unreadable = @slot.is_unreadable

// Call this before every change, since the news of another tab's save may still be on its way.
pub fn catch_up() {
  match @status {
    :in_step => read_again()
    :failed => if saved_text() != @text_in_step { become_overtaken() }
    :overtaken => {}
  }
}

fn saved_text() -> Text? { Storage.get(:local, slot_key) }

fn read_again() {
  @text_in_step = saved_text()
  @slot.read_again()
}

fn become_overtaken() {
  @own_register = @slot.value
  history.forget()
}

// Makes the change wherever this tab's register is kept, or fails with its refusal.
pub fn change_register(change: Change) {
  if edit @own_register is some(own) {
    apply(edit own, change)
  } else {
    @slot.change(saved => apply(edit saved, change))
  }
}

// Saves this in place of whatever is there, which in an overtaken tab would be another's work.
pub fn put_back(earlier: Register) {
  if @status is :overtaken { panic("an overtaken tab has no Undo or Redo") }
  @slot.set(earlier)
}
