import ./findings { Concern }
import ./fixtures { span }

test "a note stops explaining a gap that has grown" {
  note = Note {
    finding: Finding { concern: :gap, span: span("2002-01-01", "2002-03-31") },
    text: "Abroad",
  }

  expect note.explains(Finding { concern: :gap, span: span("2002-02-01", "2002-03-31") })
  expect not note.explains(Finding { concern: :gap, span: span("2002-01-01", "2002-04-01") })
  expect not note.explains(Finding { concern: :overbooked(20_000), span: note.finding.span })
  expect note.explains(Finding { concern: :gap, span: span("2002-01-01", "2002-03-30") })
  expect not note.explains(Finding { concern: :gap, span: span("2001-12-31", "2002-03-31") })
}

test "a note stops explaining a finding whose figures have changed" {
  year = span("2002-01-01", "2002-12-31")
  changes: [(Concern, Concern)] = [
    (:overbooked(16_000), :overbooked(20_000)),
    (:shares_differ(:employer(1), [6000, 8000]), :shares_differ(:employer(1), [2000, 8000])),
  ]
  for (was, now) in changes {
    note = Note { finding: Finding { concern: was, span: year }, text: "Checked" }
    expect note.explains(note.finding) and not note.explains(Finding { concern: now, span: year })
  }
}
