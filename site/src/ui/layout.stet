// The frame round every screen.
import icons { Icon }
import router
import time
import widgets/dialog
import widgets/shortcuts
import widgets/toasts
import widgets/tooltips
import ../service/days { Day, date_of, day_of }
import ../store
import ../store/calendar
import ../store/history
import ../store/saving
import ./backups { FilesMenu }
import ./commands

pub view Layout(children: view()) {
  var keys = shortcuts.Listener()

  <div
    class="shell"
    on.keydown={if @keys.press(event, commands.keyed) is some(id) { commands.run(id) }}
  >
    <header>
      <a class="brand" href="/"><Icon name={icons.landmark}/><span>"Service Record"</span></a>
      <Navigation/>
      <div class="row tools">
        <CountedTo/>
        <button
          class="ghost icon wide-only"
          aria-label="Find a member"
          data-tip="Find a member"
          data-tip-keys="Ctrl+K"
          on.click={commands.run(:find)}
        >
          <Icon name={icons.search}/>
        </button>
        <UndoButtons/>
        <FilesMenu/>
      </div>
    </header>
    <main class="flow">
      <StorageWarnings/>
      children()
    </main>
    <commands.MemberFinder/>
    <dialog.ConfirmDialog/>
    <toasts.ToastList/>
    <tooltips.Tooltips/>
  </div>
}

view Navigation() {
  live section = router.segments().first() else "members"
  live open_count = store.worklist.count(item => item.note is none)

  <nav>
    <a href="/" aria-current={if @section == "members" { "page" }}>
      <Icon name={icons.users}/>"Members"
    </a>
    <a href="/worklist" aria-current={if @section == "worklist" { "page" }}>
      <Icon name={icons.list_checks}/>
      "Worklist"
      if @open_count > 0 { <span class="badge warning">"{@open_count}"</span> }
    </a>
    <a href="/employers" aria-current={if @section == "employers" { "page" }}>
      <Icon name={icons.building_2}/>"Employers"
    </a>
    <a href="/rules" aria-current={if @section == "rules" { "page" }}>
      <Icon name={icons.scale}/>"Rules"
    </a>
  </nav>
}

// The count follows the date as it's typed. If the field is left without a usable date, the count
// goes back to where it was, and doesn't stay on one of the half-typed ones.
view CountedTo() {
  var typed: time.Date? = date_of(calendar.as_of)
  var settled = calendar.as_of
  live typed_day = if @typed is some(date) { day_of(date) } else { none }

  fn settle_on(day: Day) {
    calendar.count_to(day)
    (@typed, @settled) = (date_of(day), day)
  }

  <label class="counted-to" class.is-moved={calendar.as_of != calendar.today}>
    <span>"Counted to"</span>
    <input
      type="date"
      value={edit @typed}
      on.input={calendar.count_to(@typed_day else return)}
      on.blur={settle_on(@typed_day else @settled)}
    />
  </label>
  if calendar.as_of != calendar.today {
    <button class="ghost small" on.click={settle_on(calendar.today)}>"Today"</button>
  }
}

view UndoButtons() {
  <button
    class="ghost icon"
    aria-label="Undo last change"
    data-tip="Undo"
    disabled={not history.can_undo}
    on.click={history.step_back()}
  >
    <Icon name={icons.undo_2}/>
  </button>
  <button
    class="ghost icon wide-only"
    aria-label="Redo"
    data-tip="Redo"
    disabled={not history.can_redo}
    on.click={history.step_forward()}
  >
    <Icon name={icons.redo_2}/>
  </button>
}

view StorageWarnings() {
  match saving.status {
    :in_step => {}
    :failed => <p class="alert danger" role="alert">
      "This browser couldn't save the last change. Download a backup before you leave."
    </p>
    :overtaken => <p class="alert danger" role="alert">
      "This browser couldn't save a change made here, and another tab has changed the register since. This tab has to be reloaded, and until then it saves nothing and has no Undo or Redo. To keep its unsaved changes, download a backup first."
    </p>
  }
  if saving.is_unreadable {
    <p class="alert danger" role="alert">
      "The saved register can't be read, so this is the sample. To get its text, choose “Download the unreadable register” in the Files menu, at the top right. Restore a backup if you have one."
    </p>
  }
}
