// Saves that fail, and the tab that another overtakes meanwhile.
import json
import test_tabs { BrowserTab, css, open_tab, role, wait }
import ../pages {
  add_employer, choose_in_files, count_to_2026, import_return, job_at_school, job_goes_on,
  open_with, rename_employer, saved, take_backup, toasts, totals_now,
}
import ../records/funds { register_with }
import ../records/register { Register }
import ../service/fixtures { work }

with test_tabs

const failed_warning =
  "This browser couldn't save the last change. Download a backup before you leave."

const overtaken_warning = "This browser couldn't save a change made here, and another tab has changed the register since. This tab has to be reloaded, and until then it saves nothing and has no Undo or Redo. To keep its unsaved changes, download a backup first."

fn warnings(tab: BrowserTab) -> List<Text> { tab.texts(css("main > .danger")) }

test "a save that fails is reported" {
  tab = open_with(register_with([work(1, 100, "2025-01-01", "")]), "/members/M-1")
  tab.set_storage_full(true)
  tab.click("Correct Work at 100%, Jan 1, 2025 onward")
  tab.type("Reference", "Annual return")
  tab.click("Save period")
  expect tab.has_text(css("main > .alert"), "couldn't save")
}

test "changes that couldn't be saved are still in a backup" {
  tab = open_with(register_with([]), "/employers")
  tab.set_storage_full(true)
  tab.click("Remove Library")
  rename_employer(tab, "School", "College")
  expect take_backup(tab).contains(`"employers":[[2,"College"]]`)
}

// Ann's job is saved, but her year at the Harbor couldn't be. There's room again now.
fn open_after_a_failed_save() -> BrowserTab {
  tab = open_with(Register(), "/")
  import_return(tab, [job_goes_on])
  tab.set_storage_full(true)
  import_return(tab, ["A-1,Ann,work,Harbor,2005-01-01,2005-12-31,100,,"])
  expect warnings(tab) == [failed_warning]
  tab.set_storage_full(false)
  tab
}

test "after a failed save, Undo doesn't erase what another tab has saved since" {
  set_time_limit(120s)
  (tab, other) = (open_after_a_failed_save(), open_tab("/"))
  import_return(other, [job_at_school])
  theirs = saved(other)
  tab.press("control+z")
  expect saved(tab) == theirs
  expect tab.is_disabled("Undo last change")
    and tab.is_disabled("Redo")
    and not tab.is_visible(role(:button, "Undo"))
  expect warnings(tab) == [overtaken_warning] and take_backup(tab).contains("Harbor")
  choose_in_files(tab, "Start an empty register")
  expect tab.has_text(css("dialog"), "This tab has no Undo")
  tab.click("Replace")
  expect toasts(tab) == ["Register replaced, but only in this tab"] and saved(tab) == theirs

  for either in [tab, other] {
    either.reload()
    count_to_2026(either)
    expect totals_now(either) == ["6,209", "6,209"] and warnings(either).is_empty()
    expect not either.has_text(css(".periods"), "Harbor")
  }
}

test "with no other tab's save, Undo takes back what couldn't be saved, and the warning goes" {
  tab = open_after_a_failed_save()
  tab.click("Undo last change")
  expect warnings(tab).is_empty() and not take_backup(tab).contains("Harbor")
}

test "after a failed save, another tab's save is kept even if it's unheard of, or was undone" {
  tab = open_with(register_with([]), "/employers")
  before = saved(tab)
  tab.set_storage_full(true)
  add_employer(tab, "Harbor")
  tab.set_storage_full(false)

  is_undone = each(false, true)
  tab.store(:local, "register", json.encode(Register()), is_heard: is_undone)
  if is_undone { tab.store(:local, "register", before) }
  theirs = saved(tab)
  if each(true, false) { tab.press("control+z") } else { add_employer(tab, "Zoo") }
  expect saved(tab) == theirs and warnings(tab) == [overtaken_warning]
  expect take_backup(tab).contains("Harbor")
}

test "an overtaken tab's changes are checked against its own register, and aren't saved" {
  (tab, other) = (open_with(Register(), "/employers"), open_tab("/employers"))
  tab.set_storage_full(true)
  add_employer(tab, "Zoo")
  tab.set_storage_full(false)
  add_employer(other, "Museum")
  theirs = saved(other)
  expect json.decode<Register>(theirs).employers.values() == ["Museum"]

  add_employer(tab, "Zoo")
  expect tab.texts(css("dialog .danger")) == ["Another employer has that name."]
  tab.click("Cancel")
  add_employer(tab, "Museum")
  expect toasts(tab) == ["Employer added, but only in this tab"] and saved(tab) == theirs
}

type Act = add | undo | redo | reload
type Standing = in_step | failed | overtaken
data Turn { is_second: Bool, act: Act, is_full: Bool }
type Turns = List<Turn> where it.size <= 10

// What one tab should have. A version is the names of its employers.
data Model { versions: List<List<Text>>, at: Int = 0, standing: Standing = :in_step }

fn Model.shown(self) -> List<Text> { @versions[@at] }

// Returns whether there's anything to save.
fn Model.act(edit self, act: Act, name: Text) -> Bool {
  was = @at
  match act {
    :add => (@versions, @at) = (@versions[..@at + 1] + [@shown() + [name]], @at + 1)
    :undo if @standing is not :overtaken => @at = max(@at - 1, 0)
    :redo if @standing is not :overtaken => @at = min(@at + 1, @versions.size - 1)
    else => {}
  }

  @at != was and @standing is not :overtaken
}

test "two tabs never erase each other's saves, whenever storage is full" (turns: Turns) {
  tabs = [open_with(Register(), "/employers"), open_tab("/employers")]
  var stored = List<Text>(), models = List.filled(2, Model { versions: [[]] })
  for index, turn in turns {
    (mine, theirs) = (Int(turn.is_second), Int(not turn.is_second))
    (tab, name) = (tabs[mine], "Firm {index}")
    tab.set_storage_full(turn.is_full)
    match turn.act {
      :add => add_employer(tab, name)
      :undo => tab.press("control+z")
      :redo => tab.press("control+shift+z")
      :reload => {
        tab.reload()
        models[mine] = Model { versions: [stored] }
      }
    }

    if models[mine].act(turn.act, name) {
      shown = models[mine].shown()
      fits = not turn.is_full or shown == stored
      models[mine].standing = if fits { :in_step } else { :failed }
      if fits and shown != stored {
        stored = shown
        if models[theirs].standing is :in_step {
          models[theirs] = Model { versions: [stored] }
        } else {
          models[theirs].standing = :overtaken
        }
      }
    }

    wait(1s)
    expect json.decode<Register>(saved(tab)).employers.values() == stored
    for which, model in models { check_tab(tabs[which], model) }
  }
}

fn check_tab(tab: BrowserTab, model: Model) {
  is_free = model.standing is not :overtaken
  expect tab.texts(css(".employers td", showing: "Firm")) == model.shown()
  expect tab.is_enabled("Undo last change") == (is_free and model.at > 0)
  expect tab.is_enabled("Redo") == (is_free and model.at < model.versions.size - 1)
  expect is_free or not tab.is_visible(role(:button, "Undo"))
  expect warnings(tab) == match model.standing {
    :in_step => []
    :failed => [failed_warning]
    :overtaken => [overtaken_warning]
  }
}
