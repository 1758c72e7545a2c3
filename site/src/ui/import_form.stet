// The form for importing an employer's return. It's tried on a copy first, to show what it would
// add.
import browser
import locale
import ../records/register { Register }
import ../records/returns { Tally, example_return, file_return }
import ../store
import ./backups { FileChooser }
import ./form_dialog { FormDialog }

const most_problems = 6

pub view ImportForm(on.close) {
  var text = ""
  var file_name: Text? = none

  fn read(files: [File]) {
    file = files.first() else return
    @text = await Files.read_text(file) else ""
    @file_name = Files.name(file)
  }

  <FormDialog
    title="Import an employer's return"
    accept="Import periods"
    change={:file_return(@text)}
    on.close={on.close()}
  >
    <p>
      "A return is a CSV file with a row for each period. New members and employers are added as they come. "
      <button
        type="button"
        class="link"
        on.click={Files.download(File([example_return], "example-return.csv"))}
      >
        "Download an example"
      </button>
    </p>
    <FileChooser accept=".csv,.txt" on.files={await read(value)}/>
    if @file_name is some(name) {
      <div class="preview" role="status">
        <strong>{name}</strong>
        if @text.is_blank() {
          <p>"It's empty, or it wasn't saved as UTF-8."</p>
        } else {
          <Preview tally={trial(store.register, @text)}/>
        }
      </div>
    }
  </FormDialog>
}

fn trial(take register: Register, text: Str) -> Tally { file_return(edit register, text) }

view Preview(tally: Tally) {
  <ul class.danger={not tally.problems.is_empty()}>
    for i, line in lines_of(tally) key i { <li>{line}</li> }
  </ul>
}

fn lines_of(tally: Tally) -> List<Text> {
  more = tally.problems.size - most_problems
  if more > 0 {
    return tally.problems[..most_problems] + ["And {more.with_commas()} more."]
  }

  if not tally.problems.is_empty() { return tally.problems }

  var lines: List<Text> = ["{tally.periods.with_noun("period", "periods")} to add"]
  if tally.repeats > 0 {
    lines.push("{tally.repeats.with_commas()} already on record, to leave out")
  }

  if tally.members > 0 {
    lines.push(tally.members.with_noun("new member", "new members"))
  }

  if not tally.employers.is_empty() { lines.push("New employers: {locale.list(tally.employers)}") }
  lines + tally.renamed + tally.left_out
}
