// Tests of the page as a whole. Each screen's own are beside it, in ui/.
import test_tabs { css, open_tab }
import ./pages { open_sample, open_with, saved, totals }
import ./records/funds { register_with }
import ./records/register { Register }
import ./records/worklist { worklist_of }
import ./service/fixtures { transfer, work }
import ./service/rules { Amendment, usual_set }

with test_tabs

const screens: List<Text> = ["/", "/members/HC-1042", "/worklist", "/employers", "/rules"]

test "every screen fits a phone and a tablet" {
  set_time_limit(120s)
  tab = open_sample("/")
  for width in [360, 780, 1000] {
    tab.resize(width, 800)
    for address in screens {
      tab.visit(address)
      tab.type("Counted to", "2026-12-31")
      expect not tab.overflows_horizontally(css("html"))
    }
  }
}

test "an unknown address leads back to the members" {
  tab = open_tab("/nowhere")
  tab.click("See all members")
  expect tab.address() == "/"
}

test "random clicks and typing break nothing" {
  set_time_limit(5m)
  for address in screens {
    tab = open_tab(address)
    tab.run_random_steps(40)
    tab.close()
  }
}

test "the earliest and latest dates can be drawn, counted to either end" {
  periods = [transfer("Old", 0, "1900-01-01", "1900-01-01"), work(1, 100, "2199-12-31", "")]
  for register in [register_with(periods), register_with(periods[1..])] {
    tab = open_with(register, "/members/M-1")
    for date in ["1900-01-01", "2199-12-31"] {
      tab.type("Counted to", date)
      tab.click("Try different hours")
      expect tab.count(css(".past")) == 2 and tab.count(css(".milestones li")) == 3
    }

    expect totals(tab) == ["0 y 1 d", "0 y 1 d"]
    tab.close()
  }
}

// Its rows are as alike as they can be, so that each could be taken for the one before it.
fn register_of_twins() -> Register {
  jobs = [(1, 60), (1, 80), (2, 90), (2, 100)]
  var register = register_with(
    jobs.flat_map(((id, percent)) => List.filled(2, work(id, percent, "2020-01-01", "2020-12-31")))
  )
  register.rules.query_percent = 100
  register.rules.amendments = [7001, 7002, 7003].map(from => Amendment { from, rules: usual_set() })
  for name in ["Firm 1", "Firm 2", "Firm 3"] { _ = register.add_employer(name) }
  for item in worklist_of(register) { register.explain(item.id, item.finding, "Checked") }
  register
}

test "a double click on a row's button does just what one click does" {
  set_time_limit(120s)
  (address, rows, first) = each(
    ("/worklist?shelf=explained", ".worklist tbody tr", 1),
    ("/members/M-1", ".findings li", 1),
    ("/members/M-1", ".periods tbody tr", 1),
    ("/employers", ".employers tbody tr", 1),
    ("/rules", ".sets li", 2),
    ("/rules", ".milestone-rule", 2),
  )

  register = register_of_twins()
  buttons = "{rows}:nth-child({first}) button"
  tab = open_with(register, address)
  count = tab.count(css(buttons))
  expect count > 0 and tab.count(css(rows)) > 1
  tab.close()

  for place in 1..=count {
    var outcomes = List<(Text, Int, Int)>()
    for is_double in [false, true] {
      fresh = open_with(register, address)
      button = css("{buttons}:nth-of-type({place})")
      if is_double { fresh.double_click(button) } else { fresh.click(button) }
      outcomes.push((saved(fresh), fresh.count(css(rows)), fresh.count(css("dialog"))))
      fresh.close()
    }

    expect outcomes[1] == outcomes[0]
  }
}
