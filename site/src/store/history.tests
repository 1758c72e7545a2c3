// Undo and Redo. What they do after a failed save is in saving.tests.
import json
import test_tabs { BrowserTab, css, open_tab, wait }
import ../pages {
  exact_totals, go_to, import_return, job_at_school, job_goes_on, open_record, open_with, outdated,
  rename_employer, saved, toasts, totals, totals_now,
}
import ../records/funds { register_with }
import ../records/register { Person, Register }
import ../service/fixtures { work }

with test_tabs

const job = "Work at 100%, Jan 1, 2025 onward"

fn open_ada() -> BrowserTab {
  open_with(register_with([work(1, 100, "2025-01-01", "")]), "/members/M-1")
}

test "a removal can be undone and redone" {
  tab = open_ada()
  tab.click("Remove {job}")
  expect totals(tab) == ["0 y 0 d", "0 y 0 d"]
  tab.click("Undo")
  expect totals(tab) == ["2 y 0 d", "2 y 0 d"]
  tab.click("Redo")
  expect totals(tab) == ["0 y 0 d", "0 y 0 d"]
}

test "the keys undo and redo" {
  tab = open_ada()
  tab.click("Remove {job}")
  tab.press("control+z")
  expect totals(tab) == ["2 y 0 d", "2 y 0 d"]
  tab.press("control+shift+z")
  expect totals(tab) == ["0 y 0 d", "0 y 0 d"]
}

fn open_with_two_imports() -> BrowserTab {
  tab = open_with(Register(), "/")
  for row in [job_goes_on, job_at_school] { import_return(tab, [row]) }
  tab
}

test "Ctrl+Z in the Rules form doesn't take back an import" {
  tab = open_with_two_imports()
  go_to(tab, "Rules")
  if each(true, false) {
    tab.click("Remove Early retirement")
  } else {
    tab.type("Transfers count toward", "Nothing")
  }

  tab.press("control+z")
  tab.click("Adopt rules")
  expect totals_now(tab) == ["6,209", "6,209"]
}

test "Ctrl+Z on a record takes back an import and says so, as Redo does" {
  tab = open_with_two_imports()
  open_record(tab)
  tab.press("control+z")
  expect exact_totals(tab) == ["2,922", "2,922"] and toasts(tab) == ["Undone: Return imported"]
  tab.click("Redo")
  expect exact_totals(tab) == ["6,209", "6,209"] and toasts(tab)[0] == "Redone: Return imported"
}

test "Undo goes back 30 steps, and no further" {
  var register = register_with([])
  for number in 1..=31 { _ = register.add_employer("Firm {number.zero_pad(2)}") }
  tab = open_with(register, "/employers")
  for number in 1..=31 {
    tab.click("Remove Firm {number.zero_pad(2)}")
    wait(1s)
  }

  for _ in 0..30 { tab.press("control+z") }
  expect tab.is_disabled("Undo last change")
  expect tab.is_visible("Remove Firm 02") and not tab.is_visible("Remove Firm 01")
}

test "Undo doesn't erase a change from another tab that hasn't been heard of yet" {
  var register = register_with([work(1, 100, "2026-01-01", "")])
  tab = open_with(register, "/members/M-1")
  tab.click("Remove Work at 100%, Jan 1, 2026 onward")
  register.add_member("M-2", Person { name: "Bo" })
  tab.store(:local, "register", json.encode(register), is_heard: false)
  tab.click("Undo last change")
  expect saved(tab) == json.encode(register)
}

test "undoing a change keeps an earlier one from another tab, which hadn't been heard of" {
  var register = register_with([work(1, 100, "2026-01-01", "")])
  tab = open_with(register, "/members/M-1")
  register.add_member("M-2", Person { name: "Bo" })
  tab.store(:local, "register", json.encode(register), is_heard: false)
  tab.click("Remove Work at 100%, Jan 1, 2026 onward")
  tab.click("Undo last change")
  expect saved(tab) == json.encode(register)
}

test "two tabs can't overwrite or undo each other's work" {
  tab = open_ada()
  other = open_tab("/members/M-1")
  tab.click("Correct {job}")
  tab.type("Percent of full time", "40")
  other.click("Correct {job}")
  other.type("Percent of full time", "80")
  other.click("Save period")
  tab.click("Save period")
  expect tab.is_visible(outdated)

  tab.click("Cancel")
  expect other.is_enabled("Undo last change")
  tab.click("Remove Work at 80%, Jan 1, 2025 onward")
  expect other.is_disabled("Undo last change") and not other.is_visible("Undo")
}

// Each way to leave the Rules form with a change that isn't adopted.
type FormEdit = remove_row | add_row | choose | type_in | blank

fn FormEdit.make(self, tab: BrowserTab) {
  match self {
    :remove_row => tab.click("Remove Early retirement")
    :add_row => tab.click("Add milestone")
    :choose => tab.type("Transfers count toward", "Nothing")
    :type_in => tab.type("Name of the fund", "Ours")
    :blank => tab.type("A gap is a break from", "")
  }
}

type Means = keys | button
type Step = undo(Means) | redo(Means) | edit_form(FormEdit) | discard | amend(is_undone: Bool)
type Steps = List<Step> where it.size <= 10

// `news` is what the page said of the change that made it.
data Saved { text: Text, news: Text }

// The page is compared with a plain list of the registers that have been saved.
test "each Undo and Redo names its change, and the keys do nothing while rules aren't adopted" (
  steps: Steps,
) {
  tab = open_with(register_with([]), "/employers")
  var versions: List<Saved> = [Saved { text: saved(tab), news: "" }]
  tab.click("Remove Library")
  versions.push(Saved { text: saved(tab), news: "Employer removed" })
  rename_employer(tab, "School", "College")
  versions.push(Saved { text: saved(tab), news: "Employer renamed" })
  go_to(tab, "Rules")

  var at = 2, is_edited = false
  for index, step in steps {
    tab.click(css("h1"))
    wait(10s)  // The last step's toasts have gone by then.
    var said = List<Text>()
    match step {
      :undo(means) => {
        if means is :keys {
          tab.press("control+z")
        } else if at > 0 {
          tab.click("Undo last change")
        }

        if at > 0 and not (is_edited and means is :keys) {
          said.push("Undone: {versions[at].news}")
          at -= 1
        }
      }
      :redo(means) => {
        is_behind = at < versions.size - 1
        if means is :keys { tab.press("control+shift+z") } else if is_behind { tab.click("Redo") }
        if is_behind and not (is_edited and means is :keys) {
          at += 1
          said.push("Redone: {versions[at].news}")
        }
      }
      :edit_form(how) => {
        if not is_edited { how.make(tab) }
        is_edited = true
      }
      :discard => {
        if is_edited { tab.click("Discard") }
        is_edited = false
      }
      :amend(is_undone) => {
        tab.click("Add amendment")
        tab.type("First day", "{2000 + index}-01-01")
        tab.click("Save amendment")
        versions = versions[..at + 1] + [Saved { text: saved(tab), news: "Amendment adopted" }]
        if is_undone { tab.click("Undo") } else { at += 1 }
        said.push(if is_undone { "Undone: Amendment adopted" } else { "Amendment adopted" })
      }
    }

    expect saved(tab) == versions[at].text
    expect toasts(tab) == said
  }
}
