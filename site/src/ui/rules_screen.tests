import test_tabs { BrowserTab, css, open_tab, wait }
import ../pages { choose_in_files, go_to, import_return, open_sample, open_with }
import ../records/funds { register_with }
import ../records/register { Register }
import ../service/fixtures { work }

with test_tabs

fn open_rules() -> BrowserTab {
  open_with(register_with([work(1, 60, "2021-01-01", "")]), "/rules")
}

test "a rule's effect is shown first, and applies once it's adopted" {
  tab = open_rules()
  expect tab.is_disabled("Adopt rules")
  tab.type("A whole day of eligibility needs", "75")
  expect tab.is_visible("This would affect 1 member.") and tab.is_visible("No longer vested")
  expect tab.texts(css(".changed")) == ["3 y 219 d (−876.4 d)"]

  tab.click("Adopt rules")
  expect tab.is_disabled("Adopt rules")
  go_to(tab, "Members")
  expect tab.texts(css(".members .amount")) == ["3 y 219 d", "3 y 219 d"]
}

test "the preview names the first fifty members that it would affect, and counts any others" {
  (count, rest) = each((52, some("And 2 more.")), (50, none))
  names = List.filled_by(count, i => "Member {i + 1}")
  rows = List.filled_by(count, i => "M-{i + 1},{names[i]},work,Library,2019-01-01,,60,,")
  tab = open_with(Register(), "/")
  import_return(tab, rows.map(row => row[..]))
  go_to(tab, "Rules")
  tab.type("A whole day of eligibility needs", "75")
  expect tab.is_visible("This would affect {count} members.")
  expect tab.texts(css(".impact strong")) == names[..50].map(name => "{name} No longer vested")
  expect tab.texts(css(".impact li")).get(50) == rest
}

test "a preview that's counted to an earlier day says what it leaves out" {
  tab = open_rules()
  tab.type("Counted to", "2020-01-01")
  tab.type("A whole day of eligibility needs", "75")
  expect tab.is_visible("No change in either total") and not tab.is_visible("No longer vested")
  expect tab.texts(css("aside .alert"))
    == ["This is counted to Jan 1, 2020, so it leaves out any effect since then."]
}

test "the preview gives each milestone whose date would move, with both dates" {
  tab = open_rules()
  tab.type("A gap is a break from", "400")
  expect tab.is_visible("Nobody's service or vesting would change.")
  tab.type("A member is vested after", "4")
  expect tab.texts(css(".move")) == ["Vesting Dec 30, 2025 → Dec 30, 2024"]
  tab.click("Discard")

  // A milestone is followed through a new name and a new place in the list.
  tab.click("Remove Early retirement")
  tab.click("Add milestone")
  tab.type("Name of milestone 1", "Top pension")
  expect tab.is_visible("Nobody's service or vesting would change.")
  tab.type("Years for milestone 1", "60")
  expect tab.texts(css(".move")) == ["Top pension Dec 19, 2070 → Not within 60 years"]
}

// A shorter vesting period moves everyone's date.
const the_others = "Amara Okafor, Bruno Silva, Chen Wei, Dana Kowalski, Farid Haddad, Greta Lindqvist, Hugo Marchand, Ines Navarro, Jonas Abara"

test "each field changes the rule that it names" {
  tab = open_sample("/rules")
  for (label, typed, affected) in [
    ("Overlapping jobs, for the benefit", "Only the largest counts", "Amara Okafor, Elif Demir"),
    ("Transfers count toward", "Eligibility only", "Amara Okafor, Ines Navarro"),
    ("Military leave counts toward", "Nothing", "Bruno Silva"),
    ("Medical leave limit", "", "Farid Haddad"),
    ("Bridge a gap of up to", "21", "Bruno Silva"),
    ("A gap is a break from", "1585", "Dana Kowalski"),
    ("At a break, unvested service", "Is kept", "Dana Kowalski"),
    ("A member is vested after", "4", "Elif Demir Newly vested, {the_others}"),
  ] {
    tab.type(label, typed)
    expect tab.texts(css(".impact strong")).join(", ") == affected
    tab.click("Discard")
  }
}

test "rules that don't fit are refused" {
  tab = open_rules()
  tab.type("Bridge a gap of up to", "365")
  tab.click("Adopt rules")
  expect tab.has_text(css("form"), "A break has to be longer than a gap that's bridged.")
  tab.type("Bridge a gap of up to", "30")
  tab.type("A member is vested after", "0")
  tab.click("Adopt rules")
  expect tab.has_text(css("form"), "Enter from 1 to 60 years.")
    and tab.is_disabled("Undo last change")
}

test "leaving with rules that aren't adopted asks first" {
  tab = open_rules()
  tab.type("Name of the fund", "New name")
  go_to(tab, "Members")
  expect tab.address() == "/rules"
}

test "jumping to a member with rules that aren't adopted asks first" {
  tab = open_rules()
  tab.type("Name of the fund", "New name")
  for answer in ["Cancel", "Leave"] {
    tab.click("Find a member")
    tab.press("enter")
    expect tab.address() == "/rules" and tab.value("Name of the fund") == "New name"
    tab.click(answer)
  }

  expect tab.address() == "/members/M-1"

  // Now there's nothing left to ask about.
  go_to(tab, "Members")
  tab.click("Find a member")
  tab.press("enter")
  expect tab.address() == "/members/M-1"
}

test "replacing even the untouched sample asks before leaving rules that aren't adopted" {
  tab = open_sample("/rules")
  tab.type("A gap is a break from", "400")
  choose_in_files(tab, "Start an empty register")
  expect tab.address() == "/rules"
  tab.click("Cancel")
  expect tab.value("A gap is a break from") == "400"
}

test "milestones can be added and removed, and the form follows Undo" {
  tab = open_rules()
  tab.click("Remove Early retirement")
  tab.click("Add milestone")
  tab.type("Years for milestone 2", "10")
  tab.click("Adopt rules")
  tab.click("Undo last change")
  expect tab.value("Name of milestone 1") == "Early retirement" and tab.is_disabled("Adopt rules")

  tab.click("Redo")
  go_to(tab, "Members")
  expect tab.texts(css(".members .next > *")) == ["Long service", "Dec 29, 2030"]
}

test "two tabs that change different rules keep both changes" {
  (tab, other) = (open_rules(), open_tab("/rules"))
  tab.type("A gap is a break from", "400")
  other.type("Bridge a gap of up to", "10")
  other.click("Adopt rules")

  // The first press stops to show what the other tab has changed.
  tab.click("Adopt rules")
  expect other.value("A gap is a break from") == "365"
  wait(2s)
  tab.click("Adopt rules")
  expect other.value("A gap is a break from") == "400"
    and other.value("Bridge a gap of up to") == "10"
}
