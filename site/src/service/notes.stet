// Answering a finding with a note, and which findings a note goes on explaining.
import json { Json }
import ./days { Span }
import ./findings { Finding }
import ./rules { Name }

// A clerk's account of a finding. It takes that off the worklist, and has no effect on credit.
pub data Note { finding: Finding, text: Name }
pub Note is Json

// The finding comes back if it grows past the days that were explained, or its figures change.
pub fn Note.explains(self, finding: Finding) -> Bool {
  // A note never hides a day or a figure that its writer didn't see, and holds for all that they
  // did.
  spec seen = @finding.span
  claim result
    == (@finding.concern == finding.concern
      and every day in finding.span.from..finding.span.until { seen.from <= day < seen.until })

  @finding.concern == finding.concern and @finding.span.covers(finding.span)
}

// A finding is open if this is none.
pub fn note_on(notes: [Note], finding: Finding) -> Text? {
  notes.last_where(note => note.explains(finding))?.text
}

// Takes the finding's days out of each note that explains it. A note may cover more than that, as
// when its gap has been cut in two, and it stays on those other days.
pub fn withdraw_notes(notes: [Note], finding: Finding) -> List<Note> {
  claim every note in result { not note.explains(finding) }
  claim every note in notes { note.explains(finding) or result.has(note) }
  claim keeps_other_explanations(notes, result, finding)
  claim every other: Finding {
    if has_no_note(notes, other) { has_no_note(result, other) }
  }

  notes.flat_map(note => if note.explains(finding) { note.around(finding.span) } else { [note] })
}

fn Note.around(self, hole: Span) -> List<Note> {
  seen = @finding.span
  var rest = List<Note>()
  if seen.from < hole.from { rest.push(@over(Span { from: seen.from, until: hole.from })) }
  if hole.until < seen.until {
    rest.push(@over(Span { from: hole.until, until: seen.until }))
  }

  rest
}

fn Note.over(self, span: Span) -> Note { Note { ..self, finding: Finding { ..@finding, span } } }

// So the finding is open if it ever comes back.
pub spec fn has_no_note(notes: [Note], finding: Finding) -> Bool {
  every note in notes { not note.explains(finding) }
}

// Whatever was explained still is, in the same words, if it's another concern or on other days.
pub spec fn keeps_other_explanations(before: [Note], after: [Note], changed: Finding) -> Bool {
  every note in before {
    every other: Finding {
      is_apart = other.concern != changed.concern or not other.span.overlaps(changed.span)
      if is_apart and note.explains(other) {
        any kept in after { kept.text == note.text and kept.explains(other) }
      }
    }
  }
}
