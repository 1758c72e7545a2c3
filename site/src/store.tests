// Undo and Redo, against a plain list of the registers that have been saved.
import test_tabs { BrowserTab, css, wait }
import ./pages { open_with, register_with, toasts }

with test_tabs

fn saved(tab: BrowserTab) -> Text {
  tab.stored(:local, "register") else panic("nothing is saved")
}

// Each way to leave the Rules form with a change that isn't adopted.
type FormEdit = remove_row | add_row | choose | type_in | blank

fn FormEdit.make(self, tab: BrowserTab) {
  match self {
    :remove_row => tab.click("Remove Early retirement")
    :add_row => tab.click("Add milestone")
    :choose => tab.type("Transfers count toward", "Nothing")
    :type_in => tab.type("Name of the fund", "Ours")
    :blank => tab.type("A gap is a break from", "")
  }
}

type Means = keys | button
type Step = undo(Means) | redo(Means) | edit_form(FormEdit) | discard | amend(is_undone: Bool)
type Steps = List<Step> where it.size <= 10

// `news` is what the page said of the change that made it.
data Saved { text: Text, news: Text }

test "each Undo and Redo names its change, and the keys do nothing while rules aren't adopted" (
  steps: Steps,
) {
  tab = open_with(register_with([]), "/employers")
  var versions: List<Saved> = [Saved { text: saved(tab), news: "" }]
  tab.click("Remove Library")
  versions.push(Saved { text: saved(tab), news: "Employer removed" })
  tab.click("Rename School")
  tab.type("Name", "College")
  tab.click("Save employer")
  versions.push(Saved { text: saved(tab), news: "Employer renamed" })
  tab.click(css("nav a", showing: "Rules"))

  var at = 2, is_edited = false
  for index, step in steps {
    tab.click(css("h1"))
    wait(10s)  // The last step's toasts have gone by then.
    var said = List<Text>()
    match step {
      :undo(means) => {
        if means is :keys {
          tab.press("control+z")
        } else if at > 0 {
          tab.click("Undo last change")
        }

        if at > 0 and not (is_edited and means is :keys) {
          said.push("Undone: {versions[at].news}")
          at -= 1
        }
      }
      :redo(means) => {
        is_behind = at < versions.size - 1
        if means is :keys { tab.press("control+shift+z") } else if is_behind { tab.click("Redo") }
        if is_behind and not (is_edited and means is :keys) {
          at += 1
          said.push("Redone: {versions[at].news}")
        }
      }
      :edit_form(how) => {
        if not is_edited { how.make(tab) }
        is_edited = true
      }
      :discard => {
        if is_edited { tab.click("Discard") }
        is_edited = false
      }
      :amend(is_undone) => {
        tab.click("Add amendment")
        tab.type("First day", "{2000 + index}-01-01")
        tab.click("Save amendment")
        versions = versions[..at + 1] + [Saved { text: saved(tab), news: "Amendment adopted" }]
        if is_undone { tab.click("Undo") } else { at += 1 }
        said.push(if is_undone { "Undone: Amendment adopted" } else { "Amendment adopted" })
      }
    }

    expect saved(tab) == versions[at].text
    expect toasts(tab) == said
  }
}
