// The form for importing an employer's return. It's tried on a copy first, to show what it would
// add.
import browser
import locale
import ../records/register { Register }
import ../records/returns { ImportSummary, example_return, file_return }
import ../store
import ./backups { FileChooser }
import ./form_dialog { FormDialog }

const most_problems = 6

pub view ImportForm(on.close) {
  var text = ""
  var file_name: Text? = none

  fn read(files: [File]) {
    file = files.first() else return
    @text = await Files.read_text(file) else ""
    @file_name = Files.name(file)
  }

  <FormDialog
    title="Import an employer's return"
    accept="Import periods"
    change={:file_return(@text)}
    on.close={on.close()}
  >
    <p>
      "A return is a CSV file with a row for each period. New members and employers are added as they come. "
      <button
        type="button"
        class="link"
        on.click={Files.download(File([example_return], "example-return.csv"))}
      >
        "Download an example"
      </button>
    </p>
    <FileChooser accept=".csv,.txt" on.files={await read(value)}/>
    if @file_name is some(name) {
      <div class="preview" role="status">
        <strong>{name}</strong>
        if @text.is_blank() {
          <p>"It's empty, or it wasn't saved as UTF-8."</p>
        } else {
          <Preview summary={trial(store.register, @text)}/>
        }
      </div>
    }
  </FormDialog>
}

fn trial(take register: Register, text: Str) -> ImportSummary { file_return(edit register, text) }

view Preview(summary: ImportSummary) {
  <ul class.danger={not summary.problems.is_empty()}>
    for i, line in lines_of(summary) key i { <li>{line}</li> }
  </ul>
}

fn lines_of(summary: ImportSummary) -> List<Text> {
  more = summary.problems.size - most_problems
  if more > 0 {
    return summary.problems[..most_problems] + ["And {more.with_commas()} more."]
  }

  if not summary.problems.is_empty() { return summary.problems }

  var lines: List<Text> = ["{summary.periods.with_noun("period", "periods")} to add"]
  if summary.repeats > 0 {
    lines.push("{summary.repeats.with_commas()} already on record, to leave out")
  }

  if summary.members > 0 {
    lines.push(summary.members.with_noun("new member", "new members"))
  }

  if not summary.employers.is_empty() {
    lines.push("New employers: {locale.list(summary.employers)}")
  }

  lines + summary.renamed + summary.left_out
}
