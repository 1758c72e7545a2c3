// What the page tests share.
import json
import test_tabs { BrowserTab, css, open_blank_tab }
import ./records/register { Person, Register }
import ./records/sample { sample_register }
import ./service/fixtures { day }
import ./service/periods { Period }

// Opens the page on a saved register, with service counted to the end of 2026.
pub fn open_with(register: Register, address: Str) -> BrowserTab {
  tab = open_blank_tab()
  tab.store(:local, "register", json.encode(register))
  tab.visit(address)
  tab.type("Counted to", "2026-12-31")
  tab.click(css("h1"))
  tab
}

pub fn open_sample(address: Str) -> BrowserTab { open_with(sample_register(), address) }

pub fn totals(tab: BrowserTab) -> List<Text> {
  tab.texts(css(".figure.eligibility .amount, .figure.benefit .amount"))
}

// Employer 1 is the Library and 2 is the School. The only member is Ada, whose number is M-1.
pub fn register_with(periods: [Period]) -> Register {
  var register = Register()
  _ = register.add_employer("Library")
  _ = register.add_employer("School")
  register.add_member("M-1", Person { name: "Ada", born: day("1980-06-15") })
  for period in periods { register.add_period("M-1", period) }
  register
}
