// The button that opens an owner's own records, with a dialog that says what the file needs.
import icons { Icon }
import locale
import time
import uploads
import widgets/dialog
import ../columns { Column }
import ../desk { Desk }
import ../refusal { most_rows }

const sample: [u8] = embed "../sample.csv"

table meaning(column: Column) -> Str {
  :unit      => "Any label. A tenancy is known by its unit and moved_in."
  :size      => "5x5, 5x10, 10x10, 10x15 or 10x20. Rows of other sizes are skipped."
  :tenant    => "Their name, or anything else that you know them by."
  :moved_in  => "A date, like 2024-03-16."
  :moved_out => "A date, or blank if they're still there."
  :rent      => "The rent at move-in, like 95 or $1,095.50, above zero and under $100,000. Put quotes around an amount with a comma."
  :review    => "The month of a rent review, like 2024-03. It has to begin after the move-in, and at most 30 days after the move-out."
  :new_rent  => "The rent from that month, even if it was unchanged."
  :special   => "Optional. Put yes on each row of a tenancy on special terms, such as staff, family or a price lock, and it's never in a pair. Otherwise put no, or leave it blank."
}

pub view Opener(edit desk: Desk, ...button) {
  var is_asking = false

  action open_file(file: File) {
    restart if running

    @desk.forget_refusal()
    text = await Files.read_text(file)
    now = Clock.now()

    // A device that doesn't know its time zone keeps UTC.
    today = locale.local_date(now) else time.date(now)
    if @desk.open(Files.name(file), text, today) { @is_asking = false }
  }

  fn open_first(files: [File]) {
    if files.first() is some(file) { open_file(file) }
  }

  fn cancel() {
    open_file.stop()
    @desk.forget_refusal()
    @is_asking = false
  }

  <button on.click={@is_asking = true} ...>
    <Icon name={icons.folder_open}/>"Open my records"
  </button>
  if @is_asking {
    <dialog.Dialog class="opener" aria-labelledby="opener-title" on.close={cancel()}>
      <uploads.DropZone class="stack" on.files={open_first(value)}>
        <h2 id="opener-title">"Did your own increases pay?"</h2>
        <p>
          "Choose a CSV file of up to {most_rows.with_commas()} rows, or drop one here. "
          <strong>"Include your past tenants too,"</strong>
          " or nobody will seem to have left. Nothing from the file is sent or stored."
        </p>
        <div class="row">
          <uploads.FileButton
            class="primary"
            accept=".csv,text/csv"
            multiple={false}
            aria-busy={open_file.running}
            on.files={open_first(value)}
          >
            "Choose a file"
          </uploads.FileButton>
          <button
            on.click={Files.download(Files.from_bytes("sample-records.csv", "text/csv", sample))}
          >
            <Icon name={icons.download}/>"Download a sample"
          </button>
          <button class="ghost end" on.click={cancel()}>"Cancel"</button>
        </div>
        if @desk.refused is some(refused) {
          <div class="refusal" role="alert">
            <strong>"{refused.name} wasn't opened."</strong>
            <ul>
              for i, sentence in refused.refusal.sentences() key i { <li>{sentence}</li> }
            </ul>
          </div>
        }
        <Columns/>
      </uploads.DropZone>
    </dialog.Dialog>
  }
}

view Columns() {
  <p>"The first row has these headings, in any order or case. Other columns are ignored."</p>
  <dl class="meanings">
    for column in Column.all {
      <dt><code>{column.name}</code></dt><dd>{meaning(column)}</dd>
    }
  </dl>
  <p>
    "Leave review and new_rent blank if there was no review, and repeat the row for each further "
    "one. Reviews that left the rent alone matter, since increases are compared with them."
  </p>
}
